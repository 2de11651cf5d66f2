.page {
  max-width: 88rem;
  margin: 0 auto;
  padding: 0 1.25rem 1.25rem;
  background: none;
  color: var(--paper);
}

main { display: grid; grid-template-columns: minmax(0, 1fr) 29rem; gap: 1.25rem; align-items: start }

.chamber {
  container-type: inline-size;
  overflow: hidden;
  border-radius: 10px;
  background:
    radial-gradient(60% 45% at 50% 25%, #5f83a833, transparent),
    repeating-linear-gradient(90deg, #0000 0 22px, #ffffff05 22px 44px),
    var(--wall);
  box-shadow: 0 10px 40px #0008;
}

@media (width < 66rem) {
  .page { max-width: 50rem; padding: 0 0.5rem 1rem }
  main { grid-template-columns: minmax(0, 1fr); gap: 0.75rem }
}
