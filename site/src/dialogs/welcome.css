ul { display: grid; margin: 0; padding: 0; list-style: none }
li { margin: 0 }

.lineup { grid-template-columns: repeat(5, minmax(0, 1fr)); padding: 14px 0 10px; background: #fbe7b8; border-radius: var(--radius); text-align: center }
.lineup li { display: grid; align-content: start; font-size: clamp(0.72rem, 2.6vw, 1rem) }
.lineup svg { width: 100%; height: clamp(90px, 19vh, 160px); margin-bottom: 6px; border-bottom: 5px solid #5b3d2a }
.lineup b { display: inline-block; width: 1.5em; border-radius: 50%; background: var(--coat); color: white; line-height: 1.5 }
.lineup small { color: var(--faded); font-size: 0.85em }

.advice { grid-template-columns: repeat(auto-fit, minmax(min(20rem, 100%), 1fr)); gap: 14px 28px }
.advice li { display: grid; grid-template-columns: 30px 1fr; align-content: start; gap: 0 10px }
.advice li:last-child { grid-column: 1 / -1 }
.advice :global(svg) { grid-row: span 2; width: 28px; height: 28px; color: var(--all-clear) }
.advice p { margin: 0; font-size: 0.92rem }

@media (max-width: 560px) {
  .lineup svg { height: 105px }
  .lineup b { display: block; margin-inline: auto }
}
