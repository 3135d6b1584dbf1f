.team { flex: 1; min-width: 0; overflow-wrap: anywhere }
