.shadow, .beam, .arms { fill: none; stroke-linecap: round; stroke-linejoin: round; }
.shadow { stroke: #35200c; stroke-opacity: 0.28; stroke-width: 54; translate: 3px 7px; }
.beam { stroke: var(--beam); stroke-width: 34; }

.block { fill: var(--ivory); stroke: var(--beam); stroke-width: 2.5; }
.brass { fill: var(--brass); stroke: #6b4508; stroke-width: 2.5; }
.rivets { fill: none; stroke: var(--dark-brass); stroke-width: 3; stroke-linecap: round; stroke-dasharray: 0 17.67; }

text {
  fill: var(--ink);
  font: 700 31px var(--font-letters);
  text-anchor: middle;
  dominant-baseline: central;
}

/* A tile is drawn afresh when its letter changes, and so flips over. */
@media (prefers-reduced-motion: no-preference) {
  .tile { animation: flip 280ms ease-out; }
}

@keyframes flip {
  from { scale: 1.25 0.1; }
  70% { scale: 1.12; }
}

.first { --overalls: var(--first-mover); --skin: var(--first-skin); }
.last { --overalls: var(--last-mover); --skin: var(--last-skin); }
.arms { stroke: var(--overalls); stroke-width: 9; }
.shoulders { fill: var(--overalls); stroke: #0005; }
.skin { fill: var(--skin); }
.cap { fill: color-mix(in srgb, var(--overalls) 62%, black); stroke: #fff8; }
.button { fill: #fffc; }

.picked { fill: #ffffff80; stroke: var(--picked-ring); stroke-width: 4; }
.faint { opacity: 0.4; }
