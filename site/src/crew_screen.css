.team, .moves { overflow-wrap: anywhere }
.moves { display: block; white-space: normal }
.shortfall { display: inline-grid; justify-items: start; gap: .2rem }
