.alert, form { max-width: none }
form :global(label) { max-width: 14rem }
.alert { overflow-wrap: anywhere }
