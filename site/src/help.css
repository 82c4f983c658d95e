.help { width: min(36rem, 100vw - 1rem); max-width: none; background: var(--panel); color: var(--paper) }
h2 { font-size: 1.4rem; font-style: italic; outline: none }
h3 { margin: 0; color: var(--gold) }
p { margin: 0.3rem 0 0.9rem; color: inherit }
