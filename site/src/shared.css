.refusal { grid-area: 1 / 1 / -1 / -1; display: grid; justify-items: center; gap: 1rem; padding: 18vh 1rem; text-align: center }
.refusal h2 { font-size: 1.8rem; font-style: italic }
