.welcome { display: grid; min-height: 100dvh; grid-template-columns: repeat(auto-fit, minmax(min(26rem, 100%), 1fr)) }
section { display: grid; align-content: center; gap: 1.5rem; padding: clamp(1.25rem, 6vw, 5rem) }
.pitch { background: var(--tarmac); color: var(--foreground) }
h1 { margin: 0; font-size: clamp(1.9rem, 4.5vw, 3.5rem); line-height: 1.05 }

.sign { justify-self: start; padding: .7rem; border-radius: var(--radius); background: var(--signal); color: var(--tarmac) }
.sign :global(svg) { display: block; width: 2.25rem; height: 2.25rem }

ol { display: grid; gap: 1rem; margin: 0; padding-inline-start: 1.5rem; font-size: 1.05rem; color: var(--muted-foreground) }
li::marker { color: var(--signal); font-weight: 700 }
b { display: block; color: var(--foreground) }
