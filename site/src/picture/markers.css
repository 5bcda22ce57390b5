.marker { color: var(--all-clear) }
.marker.open { color: var(--alarm); cursor: pointer }
.bubble { animation: pop 0.45s cubic-bezier(0.3, 2, 0.5, 1) }
.urgent .bubble { animation: shake 0.35s ease-in-out infinite alternate }
.plate { fill: var(--paper); stroke: currentColor; stroke-width: 3; filter: drop-shadow(0 2px 2px rgb(0 0 0 / 0.35)) }
.marker text { fill: var(--ink); font-size: 17px; font-weight: 700; text-anchor: middle }
.fuse { fill: currentColor }

@keyframes pop { from { scale: 0 } }
@keyframes shake { from { rotate: -5deg } to { rotate: 5deg } }

.cauldron { stroke: var(--ink); stroke-width: 2; stroke-linecap: round; stroke-linejoin: round }
.iron { fill: #6d7683 }
.broth { fill: var(--soup) }
.broth.gone { fill: #3c424b }
.ladle { stroke-width: 3.5 }
.steam { fill: none; stroke: var(--soup); stroke-width: 3; animation: rise 2.4s ease-in-out infinite }

@keyframes rise { from { opacity: 0; translate: 0 5px } 50% { opacity: 0.9 } to { opacity: 0; translate: 0 -6px } }

.rumble { cursor: pointer }
.rumble rect { fill: rgb(255 250 240 / 0.85); stroke: var(--faded); stroke-width: 2; stroke-dasharray: 5 4 }
.rumble text { fill: var(--ink); font-size: 13.5px; font-weight: 700; text-anchor: middle }
