.weight-grid :global(table) { min-width: 0; table-layout: fixed }
.weight-grid :global(td) { padding: 1px; border: 0 }
.weight :global(svg) { display: block; max-width: 2.1rem; margin: auto }
.name { width: 5.4rem }

.who { display: flex; align-items: center; gap: 0.35rem }
.who > span { flex: none; width: 1.7rem }

.square {
  position: relative;
  display: grid;
  place-items: center;
  width: 100%;
  min-width: 0;
  height: 1.8rem;
  min-height: 0;
  padding: 0;
  border: 1px solid #9b8357;
  border-radius: 3px;
  background: #fffaf0;
  color: #3f5470;
  font-size: 1.3rem;
  opacity: 1;
  touch-action: manipulation;
}

.square:hover { border-color: var(--ink) }
.square:focus-visible { outline: 2px solid var(--nay); outline-offset: -1px }
.square[aria-disabled="true"] { border-color: var(--rule); cursor: default }

.note { margin-top: 0.4rem; color: var(--faded-ink); font-size: 0.875rem; line-height: 1.25 }

/* The faces give way, so that eight squares are still wide enough for a finger. */
@media (width < 27rem) {
  .name { width: 2.8rem }
  .who { font-size: 0.875rem }
  .who > span { display: none }
  .square { height: 2rem }
}
