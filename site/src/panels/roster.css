.roster { display: grid; grid-template-columns: repeat(6, minmax(0, 1fr)); gap: 8px; margin: 0; padding: 8px; list-style: none; background: #5b3d2a }

.teacher { display: flex; flex-direction: column; margin: 0; overflow: hidden; background: var(--paper); border-top: 5px solid var(--coat); border-radius: var(--radius) }

.pick {
  flex: 1;
  display: grid;
  grid-template-columns: 30px minmax(0, 1fr);
  align-content: start;
  gap: 1px 6px;
  padding: 6px 7px 2px;
  font-size: 0.78rem;
  line-height: 1.25;
  text-align: start;
}

.pick svg { grid-row: span 3; width: 30px; height: 56px; overflow: visible; border-bottom: 2px solid #d9c9ad }
strong { font-size: 0.9rem; white-space: nowrap }
.size b { display: inline-block; width: 1.45em; border-radius: 50%; background: var(--coat); color: white; line-height: 1.45; text-align: center }
.growth { color: var(--faded) }
.doing { grid-column: span 2; min-height: 2.5em; margin-top: 3px }

.spoon { min-height: 30px; border: 0; border-radius: 0; background: color-mix(in srgb, var(--soup) 45%, white); color: var(--ink); font-size: 0.8rem; font-weight: 700 }
.spoon:hover:enabled { background: color-mix(in srgb, var(--soup) 70%, white) }
.spoon:disabled { background: #eee6d6 }
.spoon:focus-visible { outline-offset: -3px }

.pick { border-radius: 0; color: inherit }
.pick:focus-visible { outline-offset: -3px }
.teacher:has(.pick:hover) { background: white }
.teacher:has([aria-pressed=true]) { background: white; box-shadow: 0 0 0 4px var(--custard) }
