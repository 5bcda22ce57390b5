.person { transition: translate 0.1s linear }
.tag { transition: translate 0.3s }
.tag circle { fill: var(--coat); stroke: white; stroke-width: 2 }
.tag text { fill: white; font-size: 13px; font-weight: 700; text-anchor: middle }

.person { cursor: pointer }
.person:hover .tag, .picked .tag { scale: 1.3 }
.picked { filter: drop-shadow(0 0 2px white) drop-shadow(0 0 5px var(--custard)) }
