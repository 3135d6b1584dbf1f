.team, .moves { overflow-wrap: anywhere }
.moves { display: block; white-space: normal }
