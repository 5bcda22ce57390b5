main {
  display: grid;
  grid-template: "top top" auto "stage side" minmax(0, 1fr) "staff side" auto / minmax(0, 1fr) clamp(300px, 25vw, 400px);
  height: 100dvh;
  background: var(--paper);
  color: var(--ink);
}

.top { grid-area: top }
.staff { grid-area: staff }
.stage { grid-area: stage; position: relative; overflow: hidden; background: linear-gradient(#9fd4ee, #e6f4f7 75%) }
