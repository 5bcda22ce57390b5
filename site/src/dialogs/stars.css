.stars { display: inline-flex; gap: 1px }
.won { fill: var(--custard); color: #9a6d00 }
.lost { color: #c5b8a0 }
