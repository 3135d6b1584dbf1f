.next-step {
  display: flex; flex-wrap: wrap; align-items: center; justify-content: space-between; gap: 1rem;
  padding: 1.25rem 1.5rem; border-radius: 12px; background: var(--signal); color: var(--tarmac);
}
h2, p { margin: 0; overflow-wrap: anywhere }
h2 { font-size: 1.4rem; font-weight: 750 }
.row:empty { display: none }
.button:not(.primary) { background: none; box-shadow: inset 0 0 0 1.5px var(--tarmac) }
