svg { display: block; width: 100%; height: 100%; overflow: visible; user-select: none }
.running { --motion: running }

.target { fill: transparent; stroke: transparent; stroke-width: 4; outline: none; cursor: pointer }
.target:hover { fill: rgb(255 255 255 / 0.22) }
.target[aria-pressed=true] { stroke: var(--custard) }
.target:focus-visible { stroke: white; stroke-dasharray: 8 5 }
