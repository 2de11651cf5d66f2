header { display: flex; flex-wrap: wrap; align-items: baseline; gap: 0.2rem 1rem; padding-block: 0.6rem }
h1 { color: var(--brass); font-size: clamp(1.4rem, 4vw, 1.7rem); letter-spacing: 0 }
.edition { color: var(--moonlight); font-style: italic }
.tools { display: flex; align-self: center; gap: 0.4rem; margin-left: auto }

button { min-height: 2rem; padding: 0 0.6rem; border: 1px solid #3c4a5c; background: none; color: var(--paper) }
button:hover { background: var(--wall) }
button:focus-visible { outline: 2px solid var(--brass) }

@media (width < 42rem) {
  header { align-items: center; column-gap: 0.4rem }
  h1 { width: 100% }
  .edition, button { font-size: 0.85rem }
}
