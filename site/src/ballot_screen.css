.option {
  display: flex; align-items: center; justify-content: start; gap: 1.1rem; padding: 1.4rem; border: 2px solid var(--border);
  border-radius: 12px; background: var(--card); text-align: start; cursor: pointer;
}
.option:hover { border-color: var(--ink) }
.option[aria-pressed=true] { border-color: var(--ink); background: var(--tint) }
.option .stack { --gap: .4rem }
.option b { font-size: 1.15rem }

.box {
  display: grid; flex: none; place-items: center; width: 3.25rem; height: 3.25rem;
  border: 2.5px solid var(--foreground); border-radius: 4px; background: var(--card);
}
.box :global(svg) { width: 2.75rem; height: 2.75rem }
