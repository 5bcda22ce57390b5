main {
  display: grid;
  grid-template: "top top" auto "stage side" minmax(0, 1fr) "staff side" auto / minmax(0, 1fr) clamp(300px, 25vw, 400px);
  height: 100dvh;
  background: var(--paper);
  color: var(--ink);
}

.top { grid-area: top }
.staff { grid-area: staff }
.stage { grid-area: stage; position: relative; overflow: hidden; background: linear-gradient(#9fd4ee, #e6f4f7 75%) }
.news { grid-area: stage; z-index: 1; place-self: start; max-width: 42%; margin: 8px; pointer-events: none }
.side { grid-area: side; display: flex; flex-direction: column; gap: 16px; padding: 14px; overflow-y: auto; border-inline-start: 4px solid #5b3d2a }
