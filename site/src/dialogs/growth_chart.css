svg { width: 100%; max-width: 190px }
path { fill: color-mix(in srgb, var(--coat) 18%, white); stroke: var(--coat); stroke-width: 1.2; stroke-linejoin: round }
circle { fill: var(--custard); stroke: var(--ink) }
polygon { fill: var(--soup); stroke: var(--ink); stroke-linejoin: round }
