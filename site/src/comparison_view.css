.average { color: var(--ink); font-size: 2.5rem; font-weight: 750; line-height: 1.1 }
.strain { display: grid; grid-template-columns: 8.5rem minmax(0, 1fr) 3.6rem; align-items: center; gap: .5rem; font-size: .88rem }

.chart { display: flex; align-items: end; gap: .3rem; overflow-x: auto }
.day { display: grid; flex: 1 0 2.5rem; gap: .3rem; max-width: 5rem; text-align: center }
.bar { border-radius: 4px 4px 0 0; background: var(--ink); color: var(--card); font-weight: 700; line-height: 24px }
.day small { color: var(--muted-foreground); font-size: .72rem; white-space: nowrap }
