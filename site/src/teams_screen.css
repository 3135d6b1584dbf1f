/* A row can be many lines high, so its buttons stay beside the team's name. */
li { align-items: start }
.team { flex: 1; min-width: 0; overflow-wrap: anywhere }
