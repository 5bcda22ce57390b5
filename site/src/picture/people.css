.person { transition: translate 0.1s linear }
.tag { transition: translate 0.3s }
.tag circle { fill: var(--coat); stroke: white; stroke-width: 2 }
.tag text { fill: white; font-size: 13px; font-weight: 700; text-anchor: middle }
