.sketch, .glyph {
  --line: light-dark(#3a2a22, #1d1410);
  --skin: #e3b184;
  --hand: #f6cf8f;
  display: block;
  fill: none;
  stroke-linecap: round;
  stroke-linejoin: round;
}

.sketch { width: 100%; height: auto }
.glyph { flex: none; width: var(--glyph-size, 2.5rem); height: var(--glyph-size, 2.5rem) }

.skin { fill: var(--skin); stroke: var(--line); stroke-width: 1.5 }
.shirt { fill: light-dark(#2c5560, #4d8492) }
.hair { fill: light-dark(#3a2a22, #5b4133) }
.eyes { stroke: var(--line); stroke-width: 4.5 }
.feature { stroke: var(--line); stroke-width: 2.2 }

.finger-edge { stroke: var(--line); stroke-width: 9.8 }
.finger { stroke: var(--hand); stroke-width: 6.6 }
.palm-edge { stroke: var(--line); stroke-width: 5.2 }
.palm { fill: var(--hand); stroke: var(--hand); stroke-width: 2 }

.marker { stroke: #d01c5c; stroke-width: 2.5; filter: drop-shadow(0 0 0.8px #fff) }
.leader { stroke: var(--mark); stroke-width: 2; stroke-dasharray: 0.1 5 }
.arrow { stroke: var(--mark); stroke-width: 3 }
.blank { stroke: var(--input); stroke-width: 2; stroke-dasharray: 3 6 }

/* A hand moves wherever something round it sets --plays, as a card does under the pointer. */
@media (prefers-reduced-motion: no-preference) {
  [class*="motion-"] { animation: 1.5s ease-in-out infinite var(--plays, paused) }
  .motion-taps { animation-name: taps }
  .motion-circle { animation-name: circle; animation-timing-function: linear }
  .motion-outward { animation-name: outward }
  .motion-up { animation-name: up }
  .motion-down { animation-name: down }
  .motion-sideways { animation-name: sideways }
  .motion-squeeze { animation-name: squeeze }
  .motion-twist { animation-name: twist }
  .motion-wave { animation-name: wave }
}

@keyframes taps { 15%, 45% { translate: -14px 0 } 30%, 60% { translate: 0 0 } }
@keyframes circle {
  from { transform: translateY(7px) rotate(0) translateY(-7px) rotate(0) }
  to { transform: translateY(7px) rotate(360deg) translateY(-7px) rotate(-360deg) }
}
@keyframes outward { 30% { translate: 6px -9px } 60% { translate: 13px 3px; scale: 1.12 } }
@keyframes up { 60% { translate: 0 -16px } }
@keyframes down { 60% { translate: 0 16px } }
@keyframes sideways { 25% { translate: -12px 0 } 75% { translate: 12px 0 } }
@keyframes squeeze { 20%, 60% { scale: 1.14 1.2 } 40%, 80% { scale: 1 } }
@keyframes twist { 50% { scale: -1 1 } }
@keyframes wave { 25% { rotate: -16deg } 75% { rotate: 16deg } }
