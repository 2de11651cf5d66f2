/* The faces share what the other three columns leave, whatever is below each of them. */
.minute-book { container-type: inline-size; --face: clamp(1.25rem, min(8cqw, (100cqw - 8.5rem) / 7), 1.8rem) }
.face { width: 8.6% }
.face :global(svg) { width: var(--face); margin: auto }
.recall { min-width: 1.5rem; justify-content: center; color: var(--faded-ink); text-decoration: underline }

.result { color: var(--nay) }
.result.passed { color: var(--aye) }

.aye {
  display: block;
  width: min(1.5rem, var(--face));
  margin: auto;
  border-radius: 0.7rem;
  background: var(--failed-fill);
  color: white;
  font-size: 0.85rem;
  font-weight: 700;
  line-height: 1.3rem;
}

.aye.passed { background: var(--passed-fill); color: var(--ink) }
.absent { color: var(--faded-ink) }

.clash { display: inline-block; padding: 0 0.2rem; border: 1.5px solid; border-radius: 4px; color: var(--nay); line-height: 1.1 }

@media (width < 23rem) {
  .minute-book { margin-inline: -0.4rem; padding-inline: 0 }
}
