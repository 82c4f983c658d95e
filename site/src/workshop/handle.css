g { cursor: grab; outline: none }
.reach { fill: transparent }
