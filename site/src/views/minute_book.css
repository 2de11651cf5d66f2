.face { width: 8.6% }
.face :global(svg) { max-width: 1.8rem; margin: auto }
.recall { min-width: 1.5rem; justify-content: center; color: var(--faded-ink); text-decoration: underline }

.result { color: var(--nay) }
.result.passed { color: var(--aye) }

/* Votes take the colors of the window's glass. */
.aye {
  display: block;
  width: 1.5rem;
  margin: auto;
  border-radius: 0.7rem;
  background: #b3353f;
  color: white;
  font-size: 0.85rem;
  font-weight: 700;
  line-height: 1.3rem;
}

.aye.passed { background: #f3c34f; color: var(--ink) }
.absent { color: var(--faded-ink) }

.clash { padding: 0 0.2rem; border: 1.5px solid; border-radius: 4px; color: var(--nay); white-space: nowrap }
