.roster { display: grid; grid-template-columns: repeat(6, minmax(0, 1fr)); gap: 8px; margin: 0; padding: 8px; list-style: none; background: #5b3d2a }

.teacher { position: relative; display: flex; flex-direction: column; margin: 0; overflow: hidden; background: var(--paper); border-top: 5px solid var(--coat); border-radius: var(--radius) }

.pick {
  flex: 1;
  display: grid;
  grid-template-columns: 30px minmax(0, 1fr);
  grid-template-rows: auto auto auto 1fr minmax(22px, auto);
  gap: 1px 6px;
  padding: 6px 7px 2px;
  font-size: 0.78rem;
  line-height: 1.25;
  text-align: start;
}

.pick svg { grid-row: span 3; width: 30px; height: 56px; overflow: visible; border-bottom: 2px solid #d9c9ad }
strong { font-size: 0.9rem }
.size b { display: inline-block; width: 1.45em; border-radius: 50%; background: var(--coat); color: white; line-height: 1.45; text-align: center }
.growth { color: var(--faded) }
.lines { grid-column: span 2; display: grid; align-content: start; align-self: start; min-height: 2.5em; margin-top: 3px }
.holding, .remedy { font-weight: 700 }
.remedy { color: var(--alarm) }

.verdict { grid-column: span 2; align-self: center; padding: 1px 0; background: #eee6d6; border-radius: 10px; color: var(--faded); font-weight: 700; text-align: center }
.verdict.ready { background: var(--all-clear); color: white }
.verdict.soup { background: var(--custard); color: var(--ink) }

.action { gap: 4px; min-height: 30px; padding: 0; border: 0; border-radius: 0; background: color-mix(in srgb, var(--tint) 45%, white); color: var(--ink); font-size: 0.8rem; font-weight: 700 }
.action:hover { background: color-mix(in srgb, var(--tint) 70%, white) }
.action:is(:disabled, [aria-disabled=true]) { background: #eee6d6 }
.action:focus-visible { outline-offset: -3px }
.spoon { --tint: var(--soup) }
.recall { --tint: #a9c4d8 }
.flask { --tint: #e9a58f }
.send { --tint: var(--custard) }
.relief { margin: 0; padding: 4px; font-size: 0.75rem; line-height: 1.25; text-align: center }
.action ~ .action { border-top: 1px solid var(--paper) }

/* It lies over the card, so that nothing moves from under a finger. */
.why-not { position: absolute; inset: 0 0 auto; z-index: 1; margin: 0; padding: 5px 7px; background: var(--ink); color: var(--paper); font-size: 0.78rem; line-height: 1.25; pointer-events: none }

.pick { border-radius: 0; color: inherit }
.pick:focus-visible { outline-offset: -3px }
.teacher:has(.pick:hover) { background: white }
.teacher:has([aria-pressed=true]) { background: white; box-shadow: 0 0 0 4px var(--custard) }

/* As a column beside the school, each card has two buttons in its corners, and any more below. */
@media (min-width: 1280px) and (min-height: 620px) and (max-height: 760px), (min-width: 1750px) and (min-height: 620px) {
  .roster { grid-template-columns: minmax(0, 1fr); grid-auto-rows: minmax(max-content, auto); gap: 6px }
  .teacher { display: grid; grid-template: 1fr / minmax(0, 1fr); border-top: 0; border-inline-start: 5px solid var(--coat) }
  .pick { grid-area: 1 / 1; grid-template: auto auto 1fr 24px / 30px auto minmax(0, 1fr); gap: 0 5px; padding: 4px 4px 0 5px; font-size: 0.75rem }
  strong, .lines { grid-column: 2 / span 2 }
  .lines { min-height: 0; margin: 0 }
  .growth { align-self: center; text-align: end; white-space: nowrap }
  .verdict { grid-column: 1 / -1; width: 110px; font-size: 0.72rem; white-space: nowrap }
  .action { min-height: 24px; height: 24px; font-size: 0.72rem }
  .pick + .action { grid-area: 1 / 1; place-self: end; width: 106px; border-start-start-radius: 8px }
  .action.flask { grid-area: 1 / 1; place-self: start end; width: 84px; border: 0; border-end-start-radius: 8px }
  .why-not { inset-inline-end: 84px }
}

@media (max-width: 820px) {
  .roster { grid-template-columns: repeat(3, minmax(0, 1fr)); gap: 6px; padding: 6px }
}

@media (max-width: 460px) {
  .pick { grid-template-columns: 18px minmax(0, 1fr); gap: 1px 4px; padding-inline: 4px; font-size: 0.72rem }
  .pick svg { width: 18px; height: 44px }
  strong { font-size: 0.8rem }
  .verdict { margin-inline: -2px; font-size: 0.68rem }
  .action { font-size: 0.74rem }
}

/* As in troubles.css, a pick keeps the theme's colors and gets a thick edge. */
@media (forced-colors: active) {
  .pick[aria-pressed=true] { forced-color-adjust: auto; background: Canvas; color: CanvasText }
  .teacher:has([aria-pressed=true]) { outline: 5px solid Highlight; outline-offset: -1px }
}
