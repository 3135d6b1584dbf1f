.ballot-tag {
  --pip: 1.15rem;
  display: flex; overflow: hidden; border: 1px solid var(--border); border-radius: 2.5rem 12px 12px 2.5rem;
  background: var(--card);
}
.stack { --gap: .7rem; flex: 1; min-width: 0; padding: 1.25rem }
h2 { display: flex; align-items: center; gap: .4rem }
.earned h2 { color: var(--success) }

.stub {
  --paper: var(--input);
  flex: none; width: 3.25rem;
  background: radial-gradient(circle, var(--background) .5rem, var(--paper) .55rem);
}
.earned .stub { --paper: var(--success-mark) }

.barcode {
  width: 2.5rem; margin: 1.25rem; opacity: .75;
  background: repeating-linear-gradient(
    currentColor 0 2px, transparent 2px 4px, currentColor 4px 5px, transparent 5px 9px,
    currentColor 9px 13px, transparent 13px 15px, currentColor 15px 16px, transparent 16px 19px
  );
}
