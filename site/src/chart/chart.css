.chart { display: block; width: 100%; overflow: visible; user-select: none; -webkit-user-select: none }
.drawable { cursor: crosshair; touch-action: none }
.movable { touch-action: none }
.drawable .pen { cursor: grab }
polyline { fill: none; stroke-linecap: round; stroke-linejoin: round }

.west { color: var(--pip) }
.east { color: var(--bruno) }

.fog { fill: #0a0a20 }
.lamplight { stroke: white }
.unsafe { fill: #2c2f60 }
.hatching { stroke: #3a3e78; stroke-width: 0.8 }
.safe { fill: var(--paper) }
.grid { fill: none; stroke: #8b8fd0; stroke-opacity: 0.4 }
.frame { fill: none; stroke: #8b8fd0; stroke-width: 2 }

.profile { fill: currentColor; fill-opacity: 0.28; stroke: currentColor; stroke-width: 1.5; stroke-linejoin: round }
.axis { fill: currentColor; font: italic 17px var(--font-heading); text-anchor: middle }
.guide { stroke: currentColor; stroke-width: 1.5; stroke-dasharray: 2 5 }
.marker { fill: currentColor; stroke: var(--paper); stroke-width: 1.5 }

.origin { fill: var(--gold) }
.goal circle { fill: var(--night); stroke: var(--gold); stroke-width: 2 }
.goal :global(.rigging) { stroke-width: 7 }

.hint { stroke: #8f7bff; stroke-width: 5; stroke-dasharray: 0 10 }
.line-edge { stroke: #5b2d12; stroke-width: 6 }
.line { stroke: #f0a63c; stroke-width: 3 }
.tug { stroke: var(--alarm); stroke-width: 3.5; stroke-linecap: round }
.knob { fill: var(--gold); stroke: #5b2d12; stroke-width: 2.5 }
.beckon { fill: none; stroke: #f0a63c; stroke-width: 2; animation: beckon 1.6s ease-out infinite }

@keyframes beckon {
  to { scale: 2.6; opacity: 0 }
}
