.flower { display: block; width: 100%; height: auto; overflow: visible }

path { fill: transparent; stroke: var(--input); stroke-width: 0.35; transition: fill 0.25s }
path.seen { fill: color-mix(in srgb, var(--petal) 65%, var(--card)); stroke: var(--petal) }
circle { fill: var(--input) }

.complete path.seen { fill: var(--deep-petal); stroke: var(--card) }
.complete circle { fill: #ffe08a }
