.favors {
  grid-column: 1 / -1;
  display: flex;
  flex-wrap: wrap;
  align-items: center;
  gap: 0.4rem 0.5rem;
  padding-top: 0.6rem;
  border-top: 1px solid #e2b65344;
}

.favor { border: 1px solid #e2b65399; background: #0003; color: var(--paper) }
.favor:enabled:hover { background: #e2b65322 }
.favor:focus-visible { outline: 2px solid var(--paper); outline-offset: 2px }
.favor :global(svg) { color: var(--brass) }

p { flex: 1 1 14rem; color: #e3d3b3; font-size: 0.875rem; line-height: 1.25 }

@media (width < 42rem) {
  .favor { flex: 1 1 auto; gap: 0.3rem; padding-inline: 0.4rem; font-size: 0.9rem }
  p { flex-basis: 100% }
}
