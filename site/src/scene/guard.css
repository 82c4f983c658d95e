.pole { stroke: #6d4322; stroke-width: 5 }
.steel { fill: #cfd3e6 }
.tunic { fill: #a83c4b }
.boots { fill: none; stroke: #241b33; stroke-width: 15; stroke-linecap: round; stroke-linejoin: round }
.face { fill: #eebb98 }
.nose { fill: #e58f7d }
.eye { fill: none; stroke: #241b33; stroke-width: 2.5 }
.head { transform-origin: 0 -62px; rotate: 20deg; transition: rotate 0.2s }
text { fill: var(--paper); font: italic 700 32px var(--font-heading); paint-order: stroke; stroke: #1b1b45; stroke-width: 7; stroke-linejoin: round }

.awake .head { rotate: -28deg }
.awake text { fill: var(--gold) }
