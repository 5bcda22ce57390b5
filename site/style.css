@import "stet/look";

@palette { color: #2f6b4f; gray: warm }

:root {
  --radius: 10px;
  --font-heading: Rockwell, "Roboto Slab", Georgia, "DejaVu Serif", serif;
  --ink: #33261f;
  --paper: #fffaf0;
  --sky: #bfe3f2;
  --hatch: #b4bfc9;
  --pipe: #5db3a4;
  --mouse-hole: #e2a9a0;
}

body { background: var(--sky); color: var(--ink) }
