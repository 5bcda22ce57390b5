main {
  display: grid;
  grid-template: "top top" auto "stage side" minmax(0, 1fr) "staff side" auto / minmax(0, 1fr) clamp(300px, 25vw, 400px);
  height: 100dvh;
  background: var(--paper);
  color: var(--ink);
}

.top { grid-area: top }
.staff { grid-area: staff }
.agenda { min-height: 6rem; margin: -4px; padding: 4px; overflow-y: auto }
.orders { flex: none; display: flex; flex-direction: column; max-height: calc(100% - 7rem) }
.stage { grid-area: stage; position: relative; overflow: hidden; background: linear-gradient(#9fd4ee, #e6f4f7 75%) }
.news { grid-area: stage; z-index: 1; place-self: start; max-width: 42%; margin: 8px; pointer-events: none }
.side { grid-area: side; display: flex; flex-direction: column; gap: 16px; padding: 14px; overflow-y: auto; border-inline-start: 4px solid #5b3d2a }

.stage :global(.zoomable-buttons) { inset: 6px 6px auto auto }

/* The news lies over the west wing, so it moves across while the keyboard is in a room there. */
@media (min-width: 1081px) and (min-height: 561px) {
  .stage:has(:global(.west:focus-visible)) + .news { justify-self: end; margin-top: 52px }
}

/* A wide, low window has more room beside the school than under it. roster.css has the same test. */
@media (min-width: 1280px) and (min-height: 620px) and (max-height: 760px), (min-width: 1750px) and (min-height: 620px) {
  main { grid-template: "top top top" auto "staff stage side" minmax(0, 1fr) / 246px minmax(0, 1fr) clamp(300px, 23vw, 400px) }
  .staff { display: grid; overflow-y: auto }
}

/* On a small screen the page scrolls, with the clock held at the top and the routes at the bottom.
   in_view.stet has the same test. */
@media (max-width: 1080px), (max-height: 560px) {
  main { grid-template: "top" "stage" "news" "agenda" "staff" "orders" 1fr / minmax(0, 1fr); height: auto; min-height: 100dvh; --room: calc(100dvh - var(--bar)) }
  .top { position: sticky; top: 0; z-index: 3 }
  .stage { width: 100%; max-height: min(75dvh, var(--room) - 10px); aspect-ratio: 11 / 7 }
  .news { grid-area: news; max-width: none; min-height: 2rem; margin-bottom: 0 }
  .side { display: contents }
  .agenda { grid-area: agenda; margin: 0; padding: 8px }
  .orders { grid-area: orders; align-self: start; max-height: none; padding: 8px }

  /* The routes, or a rescue's offer, leave some of the page showing, unless they'd have too little
     room themselves. app.stet sets how far they are from the foot. */
  .orders.docked {
    position: sticky;
    z-index: 2;
    max-height: max(var(--room) - 8rem, min(var(--room), var(--least, 13rem)));
    padding: 0;
    box-shadow: 0 -8px 24px rgb(0 0 0 / 0.45);
  }

  .orders:has(:global(.offer)) { --least: 20rem }
}
