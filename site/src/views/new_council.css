.levels { display: grid; gap: 0.5rem }

.levels button {
  display: block;
  padding: 0.55rem 0.8rem;
  border: 1px solid var(--rule);
  border-radius: var(--radius);
  text-align: left;
  white-space: normal;
}

.levels [aria-pressed="true"] { border-color: var(--nay); background: var(--ivory); box-shadow: 0 0 0 1px var(--nay) }
.levels small { display: block; color: var(--faded-ink); font-size: 0.9rem }
