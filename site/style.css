@import "stet/look";

@palette { color: #2f6b4f; gray: warm }

:root {
  --radius: 10px;
  --font-heading: Rockwell, "Roboto Slab", Georgia, "DejaVu Serif", serif;
  --ink: #33261f;
  --faded: #6f6054;
  --paper: #fffaf0;
  --board: #24483a;
  --custard: #f7cd55;
  --alarm: #c2362b;
  --all-clear: #2a7446;
  --hatch: #b4bfc9;
  --pipe: #5db3a4;
  --mouse-hole: #6b4630;
}

.soup-monday { --soup: #8fc743 }
.soup-tuesday { --soup: #ee6a4a }
.soup-wednesday { --soup: #f59f2f }
.soup-thursday { --soup: #d4558f }
.soup-friday { --soup: #a98ae0 }
.soup-pot_luck { --soup: #5fc9e0 }

.who-pomfret { --coat: #7446a8; --skin: #f6d2b8; --hair: #d5d5dc }
.who-okafor { --coat: #cc3a2c; --skin: #96603c; --hair: #2a211d }
.who-lin { --coat: #2368c4; --skin: #f1cfa3; --hair: #24222b }
.who-quill { --coat: #2c7d3e; --skin: #fadcc4; --hair: #d2672b }
.who-singh { --coat: #b85c00; --skin: #c68f5f; --hair: #3a2e28 }
.who-tuttle { --coat: #c72f83; --skin: #eebf9a; --hair: #f0cb5e }

@media (prefers-reduced-motion: reduce) {
  * { animation: none !important; transition: none !important }
}

/* Every dialog is a sheet of school paper, with its buttons kept in view. */
.paper { --background: var(--paper); --card: var(--paper); --popover: var(--paper); width: min(56rem, 100% - 16px); max-width: none; padding: 24px 24px 0; scroll-padding-block: 5px 5rem; background: var(--paper); color: var(--ink) }
.paper[open] { display: grid; grid-template-columns: minmax(0, 1fr); grid-auto-rows: max-content; gap: 16px }
.paper > * { margin-block: 0 }
.paper h2 { font: 700 clamp(1.5rem, 5vw, 2.1rem) / 1.15 var(--font-heading); outline: none }
.paper hgroup p { margin: 4px 0 0; color: var(--ink) }
.paper .eyebrow { color: var(--faded); font-size: 0.8rem; font-weight: 700; letter-spacing: 0.08em; text-transform: uppercase }
.paper > footer { position: sticky; bottom: 0; z-index: 5; display: flex; flex-wrap: wrap; justify-content: end; gap: 8px; padding: 12px 0 16px; background: var(--paper); border-top: 1px solid #dfd2b8 }
