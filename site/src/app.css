main {
  display: grid;
  grid-template: "top top" auto "stage side" minmax(0, 1fr) "staff side" auto / minmax(0, 1fr) clamp(300px, 25vw, 400px);
  height: 100dvh;
  background: var(--paper);
  color: var(--ink);
}

.top { grid-area: top }
.staff { grid-area: staff }
.agenda { min-height: 6rem; margin: -4px; padding: 4px; overflow-y: auto }
.orders { flex: none; display: flex; flex-direction: column; max-height: calc(100% - 7rem) }
.stage { grid-area: stage; position: relative; overflow: hidden; background: linear-gradient(#9fd4ee, #e6f4f7 75%) }
.news { grid-area: stage; z-index: 1; place-self: start; max-width: 42%; margin: 8px; pointer-events: none }
.side { grid-area: side; display: flex; flex-direction: column; gap: 16px; padding: 14px; overflow-y: auto; border-inline-start: 4px solid #5b3d2a }

.stage :global(.zoomable-buttons) { inset: 6px 6px auto auto }

/* The news lies over the west wing, so it moves across while the keyboard is in a room there. */
.stage:has(:global(.west:focus-visible)) + .news { justify-self: end; margin-top: 52px }

/* A wide, low window has more room beside the school than under it. roster.css has the same test. */
@media (min-width: 1280px) and (min-height: 620px) and (max-height: 760px), (min-width: 1750px) and (min-height: 620px) {
  main { grid-template: "top top top" auto "staff stage side" minmax(0, 1fr) / 246px minmax(0, 1fr) clamp(300px, 23vw, 400px) }
  .staff { display: grid; overflow-y: auto }
}

/* On a small screen the page scrolls, with the top bar held above it and the orders docked below.
   All the styles that depend on that are here. The only other copy of this test is `small_screen` in
   in_view.stet, since a style sheet and the code can't share one. */
@media (max-width: 1080px), (max-height: 560px) {
  main { grid-template: "top" "stage" "news" "agenda" "staff" "orders" 1fr / minmax(0, 1fr); height: auto; min-height: 100dvh }

  /* The height of the window under the top bar, which in_view.stet measures. */
  main { --under-bar: calc(100dvh - var(--bar-height)) }

  .top { position: sticky; top: 0; z-index: 3 }
  .stage { width: 100%; max-height: min(75dvh, var(--under-bar) - 10px); aspect-ratio: 11 / 7 }
  .side { display: contents }
  .agenda { grid-area: agenda; margin: 0; padding: 8px }
  .orders { grid-area: orders; align-self: start; max-height: none; padding: 8px }

  /* The news has a row of its own, so it needn't move for the keyboard. */
  .news { grid-area: news; max-width: none; min-height: 2rem; margin-bottom: 0 }
  .stage:has(:global(.west:focus-visible)) + .news { justify-self: start; margin-top: 8px }

  /* The dock leaves 8rem of the page showing, unless it would then have less than it needs. It never
     goes under the top bar. It needs room for a heading and a route, and more with a spoonful on
     offer. orders.css shares out whatever height it gets, and app.stet sets its `bottom`. */
  .docked { --needed: 13rem }
  .docked:has(:global(.offer)) { --needed: 20rem }

  .orders.docked {
    position: sticky;
    z-index: 2;
    max-height: clamp(var(--under-bar) - 8rem, var(--needed), var(--under-bar));
    padding: 0;
    box-shadow: 0 -8px 24px rgb(0 0 0 / 0.45);
  }

  /* A rescue with no routes comes up as just its offer, with a button to put it away. The class is on
     the offer, so that the question only goes as that's drawn. Any sooner, and the page would be
     shorter for a moment, and would jump if it was scrolled to its foot. */
  .orders:has(:global(.rescue-alone)) :global(.question) { display: none }
  .orders :global(.offer.rescue-alone) { padding-top: 0; border-top: 0 }
  .orders :global(.rescue-alone .not-now) { display: block }
}
