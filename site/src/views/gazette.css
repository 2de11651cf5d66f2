.gazette { width: min(48rem, 100vw - 1rem); max-width: none; animation: deliver 0.6s ease-out }

.masthead {
  padding-bottom: 0.3rem;
  border-bottom: 4px double var(--ink);
  color: var(--ink);
  font-size: 1.3rem;
  font-variant: small-caps;
  letter-spacing: 0.14em;
  text-align: center;
}

h2 {
  margin: 0.7rem 0;
  outline: none;
  font-size: clamp(1.6rem, 5vw, 2.2rem);
  font-weight: 700;
  line-height: 1.05;
  text-align: center;
}

.verdicts {
  display: grid;
  grid-template-columns: repeat(auto-fit, minmax(12rem, 1fr));
  gap: 0.7rem 1.4rem;
  padding-block: 0.7rem;
  border-block: 1px solid var(--ink);
}

h3 { display: flex; align-items: center; gap: 0.5rem; margin-bottom: 0.3rem }
section p { font-size: 0.95rem; line-height: 1.3 }

.star {
  display: grid;
  place-items: center;
  width: 2rem;
  height: 2rem;
  border: 2px dotted var(--faded-ink);
  border-radius: 50%;
  color: var(--faded-ink);
  font-size: 1rem;
}

.won { border: 3px double #8f6516; background: var(--brass); color: var(--ink) }
.won :global(svg) { fill: currentColor }

.who { display: grid; grid-template-columns: 1.9rem auto; align-items: center; gap: 0.5rem; line-height: 1.1; text-align: left }
.who i { color: var(--nay); font-size: 0.85rem; font-weight: 400; white-space: nowrap }
.power { display: flex; align-items: center; gap: 0.4rem; min-width: min(16rem, 22vw) }
.bar { flex: none; height: 0.8rem; background: var(--oak) }
.footnote { color: var(--faded-ink); font-size: 0.9rem; font-style: italic; line-height: 1.3 }

@keyframes deliver {
  from { rotate: -200deg; scale: 0.1 }
}
