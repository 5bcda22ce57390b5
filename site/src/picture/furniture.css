/* The furniture is faded, so that people and trouble stand out against it. */
.furniture { opacity: 0.62; stroke: var(--ink); stroke-width: 1.3; stroke-linejoin: round; stroke-linecap: round }

.wood { fill: #c8965e }
.white { fill: white }
.steel { fill: #aab4bd }
.dark { fill: #54453e }
.glass { fill: #a6dcf2 }
.red { fill: #d9705c }
.yellow { fill: #f2c14e }
.green { fill: #7fae6b }
.blue { fill: #7ba3d1 }
.pink { fill: #f2b5b5 }
.skin { fill: #e2ae87 }
.line { fill: none }
.bars { fill: none; stroke: #a5733f; stroke-width: 4 }
.board { fill: #2c5444; stroke: #a5733f; stroke-width: 4 }

.chalk { fill: white; stroke: none; font: italic 15px var(--font-heading); text-anchor: middle }
.notes { fill: var(--ink); stroke: none; font-size: 20px }
