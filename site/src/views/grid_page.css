#grid { outline: none }

.weight-grid { margin-inline: 0; padding-inline: 0 }
.weight-grid :global(table) { min-width: 0; table-layout: fixed }
.weight-grid :global(td) { padding: 1px; border: 0 }
.weight :global(svg) { display: block; max-width: 2.1rem; margin: auto }
.name { width: 5.2rem }
.favor { width: 2.5rem; font-size: 0.75rem; line-height: 1 }

.who { display: flex; align-items: center; gap: 0.35rem }
.who > span { flex: none; width: 1.7rem }

.square, .look {
  display: grid;
  place-items: center;
  width: 100%;
  min-width: 0;
  height: 1.8rem;
  min-height: 0;
  padding: 0;
  touch-action: manipulation;
}

.square, .sample { border: 1px solid #9b8357; border-radius: 3px; background: var(--ivory); opacity: 1 }
:is(.square, .sample):has(.strike) { background: var(--oak) }
:is(.square, .sample):has(.flag) { border: 1px dashed var(--nay); background: #fbdcd5 }
.square:hover { border-color: var(--ink) }
.square[aria-disabled="true"] { cursor: default }
:is(.square, .look):focus-visible { outline: 2px solid var(--nay); outline-offset: -1px; box-shadow: inset 0 0 0 2px var(--ivory) }

.marks { display: block; width: 1.5rem; max-width: 100%; height: auto }
.cross { stroke: #3f5470; stroke-width: 2.2; stroke-linecap: round }
.strike { stroke: #e2b653aa }
.strike + .cross { stroke: var(--ivory); stroke-width: 3 }
.flag { fill: var(--nay); font-size: 18px; font-weight: 700; text-anchor: middle }

.look { width: 1.8rem; max-width: 100%; margin: auto; border-radius: 50% }
.look.kept, .look:disabled { border-color: transparent; background: none }
.look.kept { opacity: 1 }

.legend { display: flex; flex-wrap: wrap; justify-content: center; gap: 0.2rem 0.7rem; margin: 0.4rem 0; padding: 0; list-style: none }
.legend li { display: flex; align-items: center; gap: 0.25rem; margin: 0; color: var(--faded-ink); font-size: 0.8rem }
.sample { display: block; width: 1.25rem }

.aside { display: flex; align-items: center; gap: 0.6rem; min-height: 3.4rem; font-size: 0.9rem; line-height: 1.25 }
.clerk-frame { flex: none; width: 2.75rem }
.note { margin-top: 0.4rem; color: var(--faded-ink); font-size: 0.875rem; line-height: 1.25 }

/* The faces give way, so that eight squares are still wide enough for a finger. */
@media (width < 27rem) {
  .name { width: 2.7rem }
  .favor { width: 2rem }
  .who { font-size: 0.875rem }
  .who > span { display: none }
  .square { height: 2rem }
}
