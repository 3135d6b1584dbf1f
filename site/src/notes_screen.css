.headline { margin-inline-end: auto }
.diary > li { display: grid; grid-template-columns: 15rem minmax(0, 1fr) auto; align-items: center; gap: .25rem 1rem }

@media (max-width: 44rem) {
  .diary > li { grid-template-columns: minmax(0, 1fr) auto }
  .note { grid-area: 2 / 1 / auto / -1 }
}
