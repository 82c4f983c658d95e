/* The edges are dark and light, to show on the pale path and in the fog alike. */
.shackle-edge { fill: none; stroke: #241b33; stroke-width: 7 }
.shackle { fill: none; stroke: #cfd3e6; stroke-width: 4 }
rect { fill: var(--shut); stroke: var(--paper); stroke-width: 1.5 }
text { fill: var(--paper); font: 700 22px var(--font-heading); text-anchor: middle }

.open rect { fill: var(--open); stroke: #241b33 }
.open text { fill: var(--night) }
