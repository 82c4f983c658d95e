.ending {
  position: absolute;
  inset: auto 0.7rem 0.7rem;
  display: grid;
  justify-items: center;
  gap: 0.5rem;
  padding: 0.8rem 0.5rem 1rem;
  border: 1px solid var(--gold);
  border-radius: 12px;
  background: var(--night);
  animation: rise 0.5s ease-out;
}

h3 { margin: 0; font-size: clamp(1.2rem, 3vw, 1.7rem); font-style: italic }
ul { display: flex; flex-wrap: wrap; justify-content: center; gap: 0 0.9em; margin: 0; padding: 0; list-style: none; font-size: clamp(0.76rem, 1.6vw, 1rem) }
li { margin: 0 }
li::before { content: "★ " / ""; color: var(--gold) }
li.missed { color: var(--faint) }
li.missed::before { content: "☆ " / ""; color: inherit }

.stars { color: var(--gold); font-style: normal; letter-spacing: 0.08em }
.unearned { color: #7c80bd }

@keyframes rise {
  from { translate: 0 1.5rem; opacity: 0 }
}

@media (max-width: 760px), (max-height: 500px) {
  .ending { inset: auto 0 0; gap: 0.15rem; padding: 0.2rem 0.2rem 0.3rem }
  h3 { font-size: 1.1rem; line-height: 1.2 }
  ul { margin-bottom: 0.15rem; font-size: max(12px, 0.75rem); line-height: 1.2 }
}
