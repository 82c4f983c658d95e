.west { color: var(--pip); --skin: #f6c9a4 }
.east { color: var(--bruno); --skin: #cf9468 }

.accent { fill: currentColor }
.skin { fill: var(--skin) }
.shirt { fill: #fbf6e8 }
.ink { fill: #241b33 }
.limb, .boot, .belt, .smile { fill: none; stroke-linecap: round; stroke-linejoin: round }
.limb { stroke: #fbf6e8; stroke-width: 8 }
.limb.far { stroke: #c9c3cf }
.limb.outline { stroke: #241b33; stroke-width: 11 }
.stripes { stroke: #241b33; stroke-width: 5 }
.boot { stroke: currentColor; stroke-width: 8 }
.belt { stroke: #f0a63c; stroke-width: 6 }
.smile { stroke: #241b33; stroke-width: 1.6 }

.silk { fill: #e4574f }
.rigging { stroke: #e9d5a8; stroke-width: 2 }
.basket { fill: #c58c4a; stroke: #6d4322; stroke-width: 2.5; stroke-linejoin: round }
.balloon.away { translate: 400px 30px; scale: 1.1; transition: 3.5s ease-in-out }
.away .sway { transform-origin: 0 -160px; animation: sway 3s ease-in-out 3 }

@keyframes sway {
  30% { rotate: 7deg }
  75% { rotate: -4deg }
}
