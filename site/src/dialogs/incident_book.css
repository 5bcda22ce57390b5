.incidents { font-size: 0.85rem }
.incidents :global(td) { white-space: normal }
