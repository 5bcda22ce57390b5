.clouds { fill: white; opacity: 0.85; animation: drift 40s ease-in-out infinite alternate }
@keyframes drift { to { translate: 60px 0 } }

.shell, .walls, .floor, .doorway, .stairs { stroke: var(--ink); stroke-width: 2; stroke-linejoin: round }
.floor { fill: #5b3d2a }
.doorway { fill: #e9c98f; stroke-width: 1.5 }
.stairs { fill: #cf9f66; stroke-width: 1.5 }

.nameplate {
  fill: #fbeed3;
  font-size: 11.5px;
  font-weight: 700;
  letter-spacing: 0.09em;
  text-anchor: middle;
  text-transform: uppercase;
}

/* A course is at foot level, so a tube is raised by half its width. */
.tube { translate: 0 calc(var(--bore) / -2) }
.hatch { --bore: 30px; --metal: var(--hatch) }
.pipe { --bore: 19px; --metal: var(--pipe) }
.mouse_hole { --bore: 11px; --metal: var(--mouse-hole) }

.tube polyline { fill: none; stroke-linejoin: round }
.casing { stroke: var(--ink); stroke-width: calc(var(--bore) + 3px) }
.bore { stroke: var(--metal); stroke-width: var(--bore) }
.ribs { stroke: rgb(0 0 0 / 0.2); stroke-width: var(--bore); stroke-dasharray: 3 26 }
.hatch .ribs { stroke-dasharray: 2 10 }
.mouse_hole .ribs { stroke: #f3dcae; stroke-width: 3; stroke-dasharray: 0 8; stroke-linecap: round }
.mouth { r: calc(var(--bore) / 2 - 1px); fill: #2b201a; stroke: var(--metal); stroke-width: 4 }

.limit rect { fill: var(--paper); stroke: var(--ink); stroke-width: 1.5 }
.limit text { fill: var(--ink); font-size: 13px; font-weight: 700; text-anchor: middle }
.limit { pointer-events: none }
