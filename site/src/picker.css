.picker { width: min(50rem, 100vw - 1rem); max-width: none; background: var(--panel); color: var(--paper) }
header { display: flex; align-items: center; gap: 1rem; margin: 0 0 0.7rem }
h2 { margin: 0 auto 0 0; font-size: 1.4rem; font-style: italic }
.total { margin: 0; color: var(--gold) }
h3 { margin: 0 0 0.4rem }
h3 small { margin-left: 0.3em; font-weight: 400; color: var(--faint) }

.nights { display: grid; grid-template-columns: repeat(4, 1fr); gap: 0.6rem }
.tile { overflow: hidden; padding-bottom: 0.2rem; border: 1px solid var(--edge); border-radius: 10px; background: #0a0a20; color: inherit; font-size: 0.92rem; text-align: center; text-decoration: none }
.tile:hover { border-color: var(--gold) }
.tile svg { display: block; width: 100%; height: 4.6rem; background: linear-gradient(var(--cloud, #5b58a0), color-mix(in srgb, var(--horizon, #9c7cc0), #9c7cc0 20%) 96%, #0a0a20 96%); fill: #0a0a20 }

@media (max-width: 640px) {
  .nights { grid-template-columns: repeat(2, 1fr) }
}
