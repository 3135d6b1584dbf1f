.roll { display: grid; gap: .5rem; grid-template-columns: repeat(auto-fill, minmax(min(16rem, 100%), 1fr)) }

/* These are large enough to tap with a glove on. */
.roll > * {
  display: flex; align-items: center; gap: .8rem; width: auto; min-height: 3.5rem; padding: .5rem .9rem;
  border: 1px solid var(--border); border-radius: var(--radius); background: var(--card);
}
label { cursor: pointer }
label:has(:checked) { border-color: var(--ink); background: var(--tint) }
input { margin: 0 }
.marks { display: grid; gap: .2rem; justify-items: start }
