.board {
  --track: 1.25rem;
  display: grid; gap: 1.75rem; padding: clamp(1.25rem, 4vw, 2.5rem); border-radius: 12px;
  background: var(--tarmac); color: var(--foreground); box-shadow: inset 0 0 0 1px var(--border);
}
h2 { color: var(--signal); font-size: clamp(1.6rem, 4vw, 2.5rem); font-weight: 750 }

.line { display: grid; grid-template-columns: minmax(0, 1fr) auto; gap: .5rem; font-size: 1.15rem }
.line > :global(.track) { grid-column: 1 / -1; background: none; box-shadow: inset 0 0 0 1px var(--accent) }
