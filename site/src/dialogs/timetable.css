ul { display: grid; grid-template-columns: repeat(auto-fit, minmax(min(15rem, 100%), 1fr)); gap: 10px; margin: 0; padding: 0; list-style: none }
li { display: grid; margin: 0 }

.tile { display: grid; grid-template-columns: 72px 1fr; align-content: start; align-items: center; gap: 2px 12px; padding: 12px; background: white; border: 2px solid #e5d9c2; border-radius: var(--radius); text-align: start }
.tile:hover { border-color: var(--soup) }
.tile > svg { grid-row: span 3; stroke: var(--ink); stroke-width: 1.5; stroke-linejoin: round; stroke-linecap: round }
.bowl { fill: var(--paper) }
.steam { fill: none; stroke: var(--soup); stroke-width: 2 }
ellipse { fill: var(--soup) }
strong { font: 700 1.15rem var(--font-heading) }
.blurb { grid-column: span 2; margin-top: 6px; color: var(--faded); font-size: 0.85rem; font-style: italic }
