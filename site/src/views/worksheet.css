.worksheet {
  display: flex;
  flex-flow: row wrap;
  align-items: center;
  gap: 0.5rem;
  min-width: 0;
  margin: 0;
  padding: 0;
  border: 0;
}

h2 { font-size: 1.2rem }

.plain { padding: 0; touch-action: manipulation; transition: translate 0.15s, opacity 0.15s }
.plain:enabled:hover { translate: 0 -2px }

.tray { display: flex; flex: 1 1 9rem; justify-content: end }
.tray button { flex: 0 1 2.5rem; min-width: 0 }
.tray .used { opacity: 0.4 }

.worksheet [aria-pressed="true"] {
  border-radius: 6px;
  background: #fff8;
  box-shadow: 0 0 0 2px var(--nay);
  opacity: 1;
  translate: 0 -3px;
}

.guesses { display: grid; grid-template-columns: repeat(7, minmax(0, 1fr)); gap: 0.35rem; width: 100% }
.guesses > div { container-type: inline-size }
.guesses button { display: block; width: 100%; padding: 2px 2px 0; font-size: 0.85rem; text-align: center }
.guesses :global(svg) { max-width: 3.75rem; margin: auto }
.guesses :disabled { color: inherit; opacity: 1 }

/* A name gives way to its initial where the longest wouldn't fit. */
.initial { display: none; font-weight: 700 }

@container (width < 2.55rem) {
  .name { display: none }
  .initial { display: inline }
}

input {
  width: 100%;
  min-width: 0;
  padding: 0;
  border-color: #9b8357;
  background: var(--ivory);
  font-size: min(1.25rem, 55cqw);
  font-weight: 700;
  text-align: center;
  text-overflow: ellipsis;
}

input:not(:placeholder-shown) { background: linear-gradient(#f7e0a2, #e8c163) }
input[aria-invalid="true"] { border-color: var(--nay); background: #fbdcd5; color: var(--nay) }

.assessment {
  flex: 1;
  align-content: center;
  min-height: 2.5rem;
  color: var(--faded-ink);
  font-size: 0.9rem;
  line-height: 1.25;
}

.wrong { color: var(--nay) }
.right { color: var(--aye) }

@media (width < 42rem) {
  .assessment { min-height: 3.4rem }
}
