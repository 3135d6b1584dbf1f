.alert { max-width: none; overflow-wrap: anywhere }
