.desk {
  display: grid;
  grid-template-columns: auto minmax(0, 1fr) auto;
  gap: 0.7rem 0.9rem;
  align-items: center;
  padding: 0.8rem 1rem;
  outline: none;
  background: linear-gradient(#1f1209, var(--dark-oak) 1rem);
}

.business {
  grid-column: 1 / -1;
  display: flex;
  align-items: center;
  gap: 3%;
  min-height: 4rem;
  padding: 0.4rem 1rem;
  border-radius: 3px;
  box-shadow: 0 3px 8px #0006;
}

.item { flex: 1 }
h2 { color: var(--faded-ink) }
.wording { font-size: clamp(1.05rem, 2.7cqw, 1.4rem); font-style: italic; line-height: 1.25 }

.stamp {
  padding: 0 0.5em;
  border: 4px double;
  border-radius: 5px;
  color: var(--nay);
  font-size: clamp(0.9rem, 2.8cqw, 1.4rem);
  font-weight: 700;
  letter-spacing: 0.1em;
  text-transform: uppercase;
  white-space: nowrap;
  rotate: -7deg;
  animation: stamp 0.22s ease-in;
}

.stamp.passed { color: var(--aye) }

.reckoning { color: var(--faded-ink); font-size: 0.8rem; line-height: 1.1; text-align: center; white-space: nowrap }
.reckoning strong { display: block; color: var(--ink); font-size: 1.35rem }
.forecast strong { color: var(--nay) }
.enough strong { color: var(--aye) }

.clerk-frame { width: 4.25rem }

.speech { color: #e3d3b3; line-height: 1.3 }
.speech :global(strong) { display: block; color: #fff6df; font-size: 1.1rem }

.gavel {
  min-height: 3rem;
  padding-inline: 1.2rem;
  color: var(--ink);
  font-size: 1.1rem;
  font-weight: 700;
}

.gavel:hover { filter: brightness(1.08) }
.gavel:focus-visible { outline: 2px solid var(--paper); outline-offset: 2px }
.gavel:disabled { background: none; color: var(--paper); opacity: 0.45 }

@keyframes stamp {
  from { opacity: 0; scale: 2.6 }
}

/* The heights leave room for the longest wording, so that the button stays under a thumb. */
@media (width < 42rem) {
  .desk { grid-template-columns: auto minmax(0, 1fr); gap: 0.4rem 0.6rem; padding: 0.6rem }
  .business { min-height: 4.6rem; padding-inline: 0.7rem }
  .clerk-frame { width: 3.25rem }
  .speech { align-content: center; min-height: 6rem; font-size: 0.9rem }
  .speech :global(strong) { font-size: 1rem }
  .gavel { grid-column: 1 / -1 }

  /* A motion's forecast is narrow, to fit beside it. The bill's two figures go below it. */
  .item + .forecast span { display: block }
  .business:has(.cost) { flex-wrap: wrap; justify-content: space-between; row-gap: 0.4rem }
  .item:has(+ .cost) { flex-basis: 100% }
}

@media (width < 23rem) {
  .speech { min-height: 7.2rem }
}
