.thermos { pointer-events: none }
.cup, .shell { stroke: var(--ink); stroke-width: 1.5 }
.cup { fill: #dfe4ea }
.shell { fill: var(--alarm) }
.glass { fill: white }
.level { fill: var(--soup) }
