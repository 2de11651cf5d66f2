.review { margin-top: 0.9rem; padding-top: 0.7rem; border-top: 4px double var(--ink) }
.lead { margin: 0.2rem 0 0.5rem; color: var(--faded-ink); font-size: 0.9rem; font-style: italic; line-height: 1.3 }

ol {
  display: grid;
  grid-template-columns: repeat(auto-fill, minmax(min(16rem, 100%), 1fr));
  gap: 0 1.4rem;
  margin: 0;
  padding: 0;
  list-style: none;
}

li { margin: 0; padding: 0.45rem 0 0.6rem; border-top: 1px solid var(--rule); font-size: 0.95rem; line-height: 1.3 }
h4 { margin: 0; font-size: 1rem; font-weight: 700 }
h4 span { color: var(--nay) }
h4 .passed { color: var(--aye) }
b { white-space: nowrap }
.opinion { font-style: italic }
.even { color: var(--aye); font-weight: 700 }

.split-bar { position: relative; height: 0.45rem; margin: 0.3rem 0 0.4rem; background: var(--failed-fill) }
.split-bar span { display: block; height: 100%; background: var(--passed-fill) }
.split-bar::after { position: absolute; inset: -3px auto -3px calc(50% - 1px); width: 2px; background: var(--ink); content: "" }
