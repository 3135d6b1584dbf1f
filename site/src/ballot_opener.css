.alert, form { max-width: none }
form :global(label) { max-width: 14rem }
.locked-out { overflow-wrap: anywhere }
