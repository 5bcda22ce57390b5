header { display: flex; align-items: baseline; justify-content: space-between; margin-bottom: 6px }
h2 { font-size: 1.1rem }
.tally, .quiet { margin: 0; color: var(--faded); font-size: 0.85rem }
.quiet { font-style: italic }
ul { display: grid; gap: 6px; margin: 0; padding: 0; list-style: none }
li { margin: 0 }

.trouble {
  --tone: var(--all-clear);
  display: grid;
  grid-template-columns: auto minmax(0, 1fr) auto;
  align-items: center;
  gap: 0 8px;
  width: 100%;
  padding: 6px 8px;
  border: 2px solid #e5d9c2;
  border-radius: var(--radius);
  font-size: 0.88rem;
  line-height: 1.25;
  text-align: start;
}

.trouble.open { --tone: var(--alarm); background: white }
.symbol { grid-row: span 2; width: 24px; height: 24px; color: var(--tone) }
.when { grid-area: 2 / 2; color: var(--faded); font-size: 0.78rem }

.range { grid-area: 1 / 3 / span 2; display: flex; align-items: end; gap: 1px }
.range i { display: grid; place-items: end center; width: 12px; border-radius: 6px 6px 1px 1px; background: #ece3d1; font-size: 11px; font-style: normal; font-weight: 700 }
.range .fits { background: var(--tone); color: white }

.trouble:disabled { opacity: 1 }
.trouble.open:hover { border-color: var(--alarm) }
.trouble[aria-pressed=true] { border-color: var(--alarm); box-shadow: 0 0 0 3px var(--custard) }

h3 { margin: 10px 0 4px; color: var(--faded); font: 700 0.75rem var(--font-sans); letter-spacing: 0.08em; text-transform: uppercase }
.rumor { display: flex; justify-content: space-between; gap: 8px; width: 100%; padding: 4px 8px; border: 2px dashed #d9c9ad; border-radius: var(--radius); font-size: 0.78rem; text-align: start }
.rumor:hover { background: white }
.rumor b { white-space: nowrap }

/* High contrast drops backgrounds and shadows. The look would give a pick colors of its own, which
   clash with those above, so here it keeps the theme's and gets a thick edge. */
@media (forced-colors: active) {
  .trouble.open[aria-pressed=true] { forced-color-adjust: auto; padding: 3px 5px; background: Canvas; border: 5px solid Highlight; color: CanvasText }
  .range i { border: 1px solid GrayText }
  .range .fits { forced-color-adjust: none; background: CanvasText; border: 0; color: Canvas }
}
