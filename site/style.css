@import "stet/look";

@palette { color: #8c2f2a; gray: warm }

:root {
  --font-sans: "Iowan Old Style", "Palatino Linotype", Palatino, Charter, "Liberation Serif", serif;
  --font-heading: var(--font-sans);
  --font-size: 1rem;
  --radius: 6px;

  --night: #11161f;
  --wall: #1e2b38;
  --oak: #5a3822;
  --dark-oak: #382114;
  --brass: #e2b653;
  --paper: #f6ecd4;
  --ivory: #fffaf0;
  --rule: #dccba4;
  --ink: #2c2016;
  --faded-ink: #6b5840;
  --moonlight: #b9c5d2;
  --aye: #1f6b4a;
  --nay: #a3302b;

  /* These fill the minutes' votes and the review's bars. They echo the window's glass, but its
     golds are other shades. */
  --passed-fill: #f3c34f;
  --failed-fill: #b3353f;
}

html, body {
  background: var(--night);
  color: var(--paper);
  font-variant-numeric: lining-nums;
}

h1, h2, h3, p, figure { margin: 0 }

.paper, dialog, .toast {
  --background: var(--paper);
  --card: var(--paper);
  --border: var(--rule);
  --secondary: #e9dab6;
  --accent: #e9dab6;
  --muted: #efe2c3;
  --muted-foreground: var(--faded-ink);
  background: var(--paper);
  color: var(--ink);
}

.toast { border: 2px solid var(--nay); box-shadow: 0 4px 20px #000a; line-height: 1.3 }

/* At a large font, a toast's buttons go below its words. */
.toast { flex-wrap: wrap; justify-content: end }
.toast > :not(button) { flex: 1 1 7rem }

.caption {
  font-size: 0.75rem;
  font-weight: 700;
  letter-spacing: 0.12em;
  text-transform: uppercase;
}

.brass-button { border: 1px solid #8f6516; background: linear-gradient(#f3d383, #d5a238) }
.clerk-frame { overflow: hidden; border: 2px solid var(--brass); border-radius: 50%; background: #40566b }

/* A data table, ruled like a page of the clerk's book. */
.ledger { border: 0; border-radius: 0; background: none }
.ledger table { width: 100%; font-size: 0.95rem }

.ledger :is(th, td) {
  height: auto;
  padding: 2px 1px;
  background: none;
  text-align: center;
  white-space: normal;
}

.ledger :is(tr, td) { box-shadow: none }
.ledger th button { justify-content: center; margin: 0; padding: 0 }
.ledger td[colspan] { padding: 1rem }

@media (prefers-reduced-motion: reduce) {
  *, ::before, ::after { animation: none !important; transition: none !important }
}
