.west { --outward: -1 }
.east { --outward: 1 }

.lever circle { fill: var(--shut); stroke: #241b33; stroke-width: 4 }
.lever text { fill: var(--paper); font: 700 42px var(--font-heading); text-anchor: middle }
.arm { rotate: calc(var(--outward) * var(--throw, -20deg)); transition: rotate 0.25s }
.arm path { stroke: #cfd3e6; stroke-width: 9 }

.open { --throw: 80deg }
.open circle { fill: var(--open) }
.open text { fill: var(--night) }

.chain { fill: none; stroke-linecap: round }
.edge { stroke: #241b33; stroke-width: 9 }
.links { stroke: #aeb6d6; stroke-width: 17; stroke-dasharray: 9 19 }
.holes { stroke: #241b33; stroke-width: 6; stroke-dasharray: 9 19 }
.ring { stroke: #aeb6d6; stroke-width: 8 }
