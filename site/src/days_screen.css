.chooser { max-width: 20rem }
.legend { gap: .6rem 2rem }
.calendar { display: grid; grid-template-columns: repeat(7, minmax(0, 1fr)); gap: .5rem }
.weekday { padding-inline: .7rem; color: var(--muted-foreground); font-size: .85rem }

.tile {
  display: flex; flex-wrap: wrap; align-content: space-between; align-items: center; justify-content: space-between;
  gap: .25rem; min-height: 5.25rem; padding: .7rem; border-radius: var(--radius);
}
span.tile { border: 1px dashed var(--border); color: var(--muted-foreground) }
a.tile { background: var(--tint); color: var(--foreground); text-decoration: none }
a.tile:hover { box-shadow: inset 0 0 0 2px var(--ink) }
a.tile[aria-current] { box-shadow: inset 0 0 0 2.5px var(--foreground) }

.team { width: 100%; overflow: hidden; text-overflow: ellipsis; white-space: nowrap }
.mark { display: flex; align-items: center; gap: .3rem; width: 100%; font-size: .88rem }
.mine { color: var(--ink); font-weight: 650 }
.due { width: auto; padding: .1rem .4rem; border-radius: 4px; background: var(--signal); color: var(--tarmac); font-weight: 650 }

@media (max-width: 52rem) {
  .calendar { gap: 3px }
  .weekday { padding: 0; text-align: center; font-size: .75rem }
  .tile { flex-flow: column nowrap; justify-content: start; min-height: 4.9rem; padding: .4rem 0; font-size: .72rem; text-align: center }
  .tile :global(.pattern-tag) { min-width: 0; padding-inline: .25rem; font-size: .62rem }
  .mark { justify-content: center; gap: .15rem; font-size: .78rem }

  /* A screen reader still gets the words. */
  .word { position: absolute; width: 1px; height: 1px; overflow: hidden; clip-path: inset(50%) }
}
