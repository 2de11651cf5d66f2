.notebook {
  display: grid;
  grid-template-columns: minmax(0, 1fr);
  gap: 0.4rem;
  align-content: start;
  align-self: stretch;
  padding: 0.9rem 1.1rem;
  border-radius: 10px;
  box-shadow: 0 10px 40px #0008, inset 0 0 50px #b58b4a33;
}

.index { display: flex; flex-wrap: wrap; align-items: baseline; justify-content: space-between; gap: 0.2rem 0.5rem }
.index :global([role="tab"]) { font-size: 1.05rem; font-weight: 700 }
.notebook :global([role="tabpanel"]) { padding: 0 }
.remaining { color: var(--faded-ink); font-size: 0.9rem; white-space: nowrap }

@media (width < 42rem) {
  .notebook { padding-inline: 0.6rem }
}
