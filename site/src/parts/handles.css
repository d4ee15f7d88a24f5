.first { --color: var(--first-mover); }
.last { --color: var(--last-mover); }

.handles, .track { animation: appear 160ms ease-out; }
@keyframes appear { from { opacity: 0; } }

.track {
  fill: none;
  stroke: var(--color);
  stroke-width: 3;
  stroke-linecap: round;
  stroke-dasharray: 0 9;
  pointer-events: none;
}

.handle { cursor: pointer; outline: none; }
.margin { fill: transparent; cursor: pointer; }
.handle-face, .margin { scale: var(--handle-scale, none); }
.focus-ring { fill: none; }
.knob { fill: var(--color); stroke: white; stroke-width: 2.5; transition: scale 100ms; }
.handle:hover .knob { scale: 1.15; }
.handle:focus-visible .focus-ring { stroke: var(--ink); stroke-width: 4; }
.arrow { fill: none; stroke: white; stroke-width: 3; stroke-linecap: round; stroke-linejoin: round; }

/* A browser moves a broad fingertip toward the smallest shape under it, even a neighbor's arrow. */
.arrow { pointer-events: none; }

.ghost-word { --color: white; pointer-events: none; }
.ghost-word.blocked { --color: #ff6a5e; }
.sweep { fill: var(--color); opacity: 0.28; }
rect { fill: var(--color); fill-opacity: 0.6; stroke: var(--beam); stroke-width: 2; stroke-dasharray: 6 5; }
.cross { stroke: #d5160a; stroke-width: 8; stroke-linecap: round; }

text {
  fill: var(--ink);
  opacity: 0.6;
  font: 700 31px var(--font-letters);
  text-anchor: middle;
  dominant-baseline: central;
}
