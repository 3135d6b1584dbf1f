.scale { display: grid; grid-template-columns: repeat(5, minmax(0, 1fr)); gap: .3rem; width: 100% }
.scale .choice { flex-direction: column; gap: 0; padding: .55rem 0; font-size: .82rem }
.scale b { font-size: 1.4rem }
.scale input { position: absolute; inset: 0; width: 100%; height: 100%; opacity: 0; cursor: pointer }
.scale .choice:has(:checked) { background: var(--foreground); color: var(--background) }
.row { --gap: .4rem }

/* Stet puts a message among the choices, where it needs a row of its own. */
.scale :global(.field-error) { grid-column: 1 / -1 }
.row :global(.field-error) { width: 100% }
