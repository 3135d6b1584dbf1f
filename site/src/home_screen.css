.trials { display: grid; gap: 1rem; grid-template-columns: repeat(auto-fill, minmax(min(24rem, 100%), 1fr)) }
a.card { --gap: .6rem; color: inherit; text-decoration: none }
a.card:hover { border-color: var(--foreground) }
