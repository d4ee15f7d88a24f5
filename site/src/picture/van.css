.van { width: 100%; max-width: 15rem; margin-inline: auto; }
.ivory { fill: var(--ivory); }
.cab { fill: var(--first-mover); }
.glass { fill: #cfe8f0; }
.stripe { fill: var(--last-mover); }
.chassis { fill: #4a5c72; }
.wheel { fill: #a9bdd1; stroke: #0b1622; stroke-width: 9; }
text { fill: var(--ink); text-anchor: middle; }
.firm { font: 700 27px var(--font-letters); }
.trade { font: 700 12px var(--font-sans); letter-spacing: 1px; }
