.lock:is(:hover, :focus) :global(.reach) { fill: #ffcf5c44 }
.lock:focus-visible :global(.reach) { stroke: var(--gold); stroke-width: 2 }
.figure { pointer-events: none }
