.trails { translate: 0 -8px; fill: none; stroke-linecap: round; stroke-linejoin: round; pointer-events: none }

.dots { stroke: var(--coat); stroke-width: 4; stroke-dasharray: 0 9 }
.halo { stroke: white; stroke-width: 7; stroke-dasharray: 0 9 }
.preview .halo { stroke-width: 11; stroke-dasharray: none }
.preview .dots { stroke-width: 6; stroke-dasharray: 8 10; animation: march 0.5s linear infinite }

@keyframes march { to { stroke-dashoffset: -18 } }

.blocked polyline { stroke: var(--alarm); stroke-width: 7; opacity: 0.75 }
.blocked circle { fill: var(--alarm); stroke: white; stroke-width: 2.5 }
.blocked path { stroke: white; stroke-width: 3.5 }
