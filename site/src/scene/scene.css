.band { fill: #ffe9ad; fill-opacity: 0.1; stroke: #ffe9ad; stroke-opacity: 0.45; stroke-width: 2; stroke-dasharray: 8 10 }
.rope { fill: none; stroke: #f0a63c; stroke-width: 5.5; stroke-linecap: round }
.taut .band { fill: var(--alarm); fill-opacity: 0.18; stroke: var(--alarm); stroke-opacity: 0.9 }
.taut .rope { stroke: var(--alarm) }

.climber text { font: italic 700 30px var(--font-heading); text-anchor: middle; paint-order: stroke; stroke: #1b1b45; stroke-width: 7; stroke-linejoin: round }
.west text { fill: var(--pip) }
.east text { fill: var(--bruno) }

/* Once the guard is awake, a light comes on in every window. */
.roused { --unlit-window: #ffb347 }

.candle { opacity: var(--candle, 0) }
