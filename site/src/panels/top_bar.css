header {
  display: flex;
  align-items: center;
  gap: 6px 24px;
  padding: 8px 16px;
  background: var(--board);
  border-bottom: 4px solid #a5733f;
  color: var(--paper);
}

h1 { font-size: 1.25rem; line-height: 1.15; white-space: nowrap }
hgroup p { margin: 0; color: #c9dfd0; font-size: 0.85rem }

.clock, .pot, .bell { display: flex; align-items: center; gap: 10px; white-space: nowrap }
.clock { flex: 1; min-width: 0 }
time { font: 700 1.7rem var(--font-heading); font-variant-numeric: tabular-nums }
progress { flex: 1; min-width: 0; height: 8px; appearance: none; border-radius: 4px; overflow: hidden; background: #ffffff30 }
progress::-webkit-progress-bar { height: 8px; background: none }
progress::-webkit-progress-value { height: 8px; background: var(--custard) }
progress::-moz-progress-bar { background: var(--custard) }
.bell { gap: 4px; color: #c9dfd0; font-size: 0.85rem }

.pot { gap: 6px; font-weight: 700 }
.pot p { display: grid; margin: 0; line-height: 1.2 }
.in-flask { color: #c9dfd0; font-size: 0.85em; font-weight: 400 }
.pot svg { width: 44px; height: 32px }
.pot path { fill: none; stroke: var(--paper); stroke-width: 2.5; stroke-linecap: round; stroke-linejoin: round }
.soup { fill: var(--soup); transition: y 0.4s, height 0.4s }

.run { min-width: 10.5rem; min-height: 42px; background: var(--custard); border: 0; color: var(--ink); font-weight: 700 }
.run:focus-visible, .wind-back:focus-visible { outline-color: white }

.winders { position: relative; display: flex; flex: none; gap: 8px }
.wind-back { gap: 5px; width: 6.4rem; min-height: 42px; padding: 0 4px 0 9px; background: none; border: 1px solid #c9dfd0; color: var(--paper); font-size: 0.78rem; line-height: 1.15; text-align: start; white-space: normal }
.wind-back:hover { background: #ffffff24 }
.wind-back[aria-disabled=true] { opacity: 0.7 }
.snag { position: absolute; inset: calc(100% + 6px) 0 auto; z-index: 4; margin: 0; padding: 6px 10px; background: var(--ink); border-radius: 8px; font-size: 0.85rem; line-height: 1.3; pointer-events: none }

nav { display: flex; gap: 2px }
nav button { color: var(--paper) }
nav button:hover { background: #ffffff24 }
nav button:focus-visible { outline-color: white }

@media (max-width: 1080px) {
  header { gap: 4px 12px; padding: 6px 10px }
  progress, .bell { display: none }
}

@media (max-width: 920px) {
  h1 { font-size: 1.05rem }
  time { font-size: 1.4rem }
  .pot { font-size: 0.85rem }
  .pot svg { width: 30px }
  .run { min-width: 9.2rem; padding-inline: 8px }
}

@media (max-width: 820px) {
  header { display: grid; grid-template-columns: auto 1fr auto; gap: 2px 8px }
  hgroup { grid-column: span 2 }
  nav { grid-area: 1 / 3; justify-self: end }
}

/* On a phone, the clock's two buttons have a row to themselves. */
@media (max-width: 500px) {
  .winders { grid-column: 1 / -1 }
  .winders button { flex: 1; min-height: 38px }
}
