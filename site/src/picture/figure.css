/* The easing overshoots, so a change of size looks like a hiccup. */
.figure {
  stroke: var(--ink);
  stroke-width: 1.8;
  stroke-linejoin: round;
  stroke-linecap: round;
  transition: scale 0.5s cubic-bezier(0.3, 2.2, 0.5, 1);
}

.coat { fill: var(--coat) }
.skin { fill: var(--skin) }
.hair { fill: var(--hair) }
.white { fill: white }
.goggles { fill: #bfeaf5 }
.line { fill: none; stroke-width: 1.4 }
.eyes { fill: none; stroke-width: 3 }
.pearls { fill: none; stroke: white; stroke-width: 3.5; stroke-dasharray: 0 4.5 }

.leg { fill: none; stroke-width: 5.5; transform-origin: 0 -24px }
.arm { fill: none; stroke: color-mix(in srgb, var(--coat) 75%, black); stroke-width: 6; transform-origin: -11px -50px }
.arm.other { transform-origin: 11px -50px }

.walking .leg, .carrying .leg, .stuck .leg { animation: stride 0.2s ease-in-out infinite alternate var(--motion, paused) }
.working .arm { animation: fiddle 0.22s ease-in-out infinite alternate var(--motion, paused) }
.working .bob, .walking .bob { animation: bob 0.2s ease-in-out infinite alternate var(--motion, paused) }
.figure .other { animation-direction: alternate-reverse }
.carrying .arm, .stuck .arm { rotate: 125deg }
.carrying .arm.other, .stuck .arm.other { rotate: -125deg }

@keyframes stride { from { rotate: -20deg } to { rotate: 20deg } }
@keyframes fiddle { from { rotate: -120deg } to { rotate: 120deg } }
@keyframes bob { to { translate: 0 -3px } }
