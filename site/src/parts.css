.meter { display: inline-flex; align-items: center; gap: .6rem; min-width: 0; vertical-align: middle }
.pips { display: flex; flex-wrap: wrap; gap: 3px; max-width: calc(10 * (var(--pip, .75rem) + 3px)) }
.pip { width: var(--pip, .75rem); aspect-ratio: 1; border: 1.5px solid var(--ink); border-radius: 50% }
.pip.filled { background: var(--ink) }
.count { flex: none; min-width: 3.3rem; text-align: start }

.track { display: block; overflow: hidden; height: var(--track, .5rem); border-radius: 4px; background: var(--tint, var(--accent)) }
.track > span { display: block; height: 100%; background: var(--ink, var(--foreground)) }
