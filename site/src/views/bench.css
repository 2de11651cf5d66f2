.bench { display: grid; grid-template-columns: repeat(7, minmax(0, 1fr)) }

.member {
  position: relative;
  display: grid;
  grid-template: auto 1fr / minmax(0, 1fr);
  gap: 0;
  align-items: stretch;
  padding: 0;
  border-radius: 0;
  background: none;
  cursor: pointer;
  touch-action: manipulation;
}

.member:disabled { opacity: 1; cursor: default }
.member:hover { background: radial-gradient(closest-side, #ffe9b022, transparent) }
.member[aria-pressed="true"] { background: radial-gradient(closest-side, #ffd97a66, transparent) }
.member:focus-visible { outline: 2px solid var(--brass); outline-offset: -2px }

.panel {
  position: relative;
  display: flex;
  flex-direction: column;
  align-items: center;
  gap: 3px;
  min-height: 3.9rem;
  padding: 7px 5% 4px;
  border-top: 6px solid #84562f;
  background: linear-gradient(var(--oak), #472b19);
  box-shadow: inset -1px 0 #0004, inset 0 3px 4px #0005;
}

.nameplate {
  width: 100%;
  border-radius: 3px;
  background: var(--dark-oak);
  color: #ead9b4;
  font-size: clamp(min(0.68rem, 3.8cqw), 1.9cqw, 1rem);
  font-weight: 700;
  line-height: 1.6;
  text-align: center;
  white-space: nowrap;
  transition: background 0.2s, color 0.2s;
}

.nameplate small { color: inherit; font-size: 0.85em; font-weight: 400 }
[aria-pressed="true"] .nameplate { background: var(--brass); color: var(--ink) }

/* A word that's too wide in some device's font is broken, and never runs into the next place. */
.note {
  display: grid;
  justify-items: center;
  gap: 4px;
  color: #ffe08a;
  font-size: clamp(0.68rem, 1.7cqw, 0.9rem);
  line-height: 1;
  text-align: center;
  white-space: normal;
  hyphens: auto;
  overflow-wrap: anywhere;
}

.price { color: var(--paper) }

.guess { position: absolute; bottom: calc(100% + 3px); left: 2%; width: max(30%, 1.4rem) }
.guess :global(svg) { display: block; filter: drop-shadow(0 0 2px #000a) }

.quip {
  position: absolute;
  z-index: 1;
  bottom: 100%;
  left: 50%;
  translate: -50%;
  padding: 0.25rem 0.7rem;
  border-radius: 1rem;
  background: white;
  box-shadow: 0 2px 8px #0008;
  color: var(--ink);
  font-size: clamp(0.8rem, 2cqw, 1rem);
  white-space: nowrap;
  pointer-events: none;
  animation: speak 2s forwards;
}

/* Those at the ends of the bench speak inward, or the wall would cut them off. */
.seat-0, .seat-1 { left: 25%; translate: 0; border-bottom-left-radius: 0 }
.seat-5, .seat-6 { left: 75%; translate: -100%; border-bottom-right-radius: 0 }

@keyframes speak {
  0%, 100% { opacity: 0 }
  8%, 85% { opacity: 1 }
}

@media (width < 42rem) {
  .nameplate small { display: none }

  /* The wide space puts "guineas" on a line below the figure. */
  .price { word-spacing: 100vw }
  .price::first-line { font-size: 1rem; font-weight: 700 }

  /* Times is narrow enough for "Irrelevant" to fit at 320 px. */
  .note { font-family: "Times New Roman", "Liberation Serif", serif; font-size: min(0.68rem, 3.15cqw) }
}
