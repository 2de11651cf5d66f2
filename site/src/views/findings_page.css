.findings { display: grid; gap: 0.4rem; margin: 0.5rem 0; padding: 0; list-style: none }
li { margin: 0; padding: 0 0.6rem; font-size: 0.95rem; line-height: 1.3 }
.exposed { padding-block: 0.35rem; border-radius: 4px; background: #e2b65344 }
.exposed strong { display: block }
.advice { padding: 0.25rem 0.6rem; color: var(--faded-ink); font-style: italic; line-height: 1.3 }
