.wall {
  display: grid;
  grid-template: "charter window clock" / 1fr minmax(0, 1.35fr) 1fr;
  gap: 1rem;
  place-items: center;
  padding: 0.9rem 1.5rem 0;
}

.charter {
  grid-area: charter;
  display: grid;
  gap: 0.4rem;
  max-width: 13rem;
  padding: 0.8rem;
  border-block: 7px solid #c9ad78;
  border-radius: 5px;
  box-shadow: 0 6px 16px #0007, inset 0 0 28px #b58b4a55;
  line-height: 1.2;
  text-align: center;
  rotate: -1.5deg;
}

.charter h2 { color: var(--nay) }
.threshold strong { display: block; font-size: 1.8rem }
.terms { padding-inline: 0.3rem; color: var(--faded-ink); font-size: 0.875rem }
ul { display: flex; flex-wrap: wrap; justify-content: center; margin: 0; padding: 0; list-style: none }
li { width: 22%; margin: 0 }

.clock { grid-area: clock; display: grid; justify-items: center; gap: 0.5rem; text-align: center }
.clock svg { width: min(8.5rem, 17cqw); filter: drop-shadow(0 6px 8px #0007) }
.clock path { stroke: var(--ink); stroke-width: 1.5; stroke-linecap: round }
.clock text { fill: var(--nay); font-size: 12px; font-weight: 700; text-anchor: middle }
.clock .hand { stroke-width: 2; transition: rotate 0.9s ease-in-out }
.clock .hours { stroke-width: 4 }
figcaption { display: grid; color: var(--moonlight); font-size: 1rem; line-height: 1.25 }
figcaption strong { color: var(--paper); font-size: 1.5rem }
.over { max-width: 6em; margin-inline: auto }
.late strong { color: #ff9d8a }

@media (width < 76rem) {
  .wall { grid-template-columns: 1fr minmax(0, 1.45fr) auto }
}

/* On a short screen, the charter spreads sideways so that the desk stays in view. */
@media (height < 49rem) and (width >= 76rem) {
  .wall { grid-template-columns: 1fr minmax(0, 16rem) 1fr; padding-top: 0.6rem }
  .charter { max-width: 16rem; padding: 0.6rem 0.4rem }
  li { width: 12.5% }
  .terms { font-size: 0.82rem }
}

@media (width < 42rem) {
  .wall {
    grid-template: "charter charter" "window clock" / minmax(0, 1fr) auto;
    gap: 0.6rem;
    padding: 0.6rem 0.6rem 0;
  }

  .charter { gap: 0.1rem; width: 100%; max-width: none; padding: 0.4rem; border-width: 3px; rotate: none }
  .threshold strong { display: inline; font-size: 1.1rem }
  li { width: 2rem }
  .clock svg { width: 4.5rem }
  figcaption { font-size: 0.875rem }
  figcaption strong { font-size: 1.15rem }
}
