.help { width: min(38rem, 100vw - 1rem); max-width: none; line-height: 1.35 }
h2 { margin-bottom: 0.5rem; outline: none; font-size: 1.6rem }
h3 { font-size: 1.2rem }
ol, ul { display: grid; gap: 0.6rem; margin: 1rem 0; padding-left: 1.4rem }
li::marker { color: var(--nay); font-weight: 700 }
p + p { margin-top: 0.6rem }
