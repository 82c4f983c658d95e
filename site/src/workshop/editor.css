.editor { touch-action: none }
.handle:is(:hover, :focus-visible) :global(.reach) { fill: #fff4 }
.dot { stroke: var(--paper); stroke-width: 6; pointer-events: none }
.west .dot { fill: var(--pip) }
.east .dot { fill: var(--bruno) }
.marked .dot { stroke: var(--gold); stroke-width: 8 }
.minus { stroke: var(--night); stroke-width: 9; pointer-events: none }
