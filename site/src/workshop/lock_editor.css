.lock { cursor: grab; outline: none }
.reach { fill: transparent }
.lock:is(:hover, :focus) .reach { fill: #ffcf5c44 }
.lock:focus-visible .reach { stroke: var(--gold); stroke-width: 2 }
.figure { pointer-events: none }
