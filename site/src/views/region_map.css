.map { display: block; width: 100%; height: auto }

polygon { fill: var(--accent); stroke: var(--card); stroke-width: 1.6; stroke-linejoin: round; transition: fill 0.4s }
text { fill: var(--muted-foreground); font-size: 11px; font-weight: 700; text-anchor: middle; dominant-baseline: central }

.is-waiting polygon { fill: #f3cf7f }
.is-waiting text { fill: #553a00 }
.is-confirmed polygon { fill: #1c7f52 }
.is-confirmed text { fill: #fff }
