.wall-shadow, .wall, .skirting { stroke-linejoin: round; }
.wall-shadow { stroke: #0b1622; stroke-width: 34; opacity: 0.55; translate: 0 7px; }
.wall { stroke: var(--plaster); stroke-width: 28; }
.skirting { stroke: #5b3d27; stroke-width: 7; }

.wood { fill: var(--floorboard); }
.darker-wood { fill: #d3a975; }
.grain { stroke: #a97c48; stroke-opacity: 0.22; }
.seam { stroke: #8b6236; stroke-opacity: 0.5; stroke-width: 1.5; }

.tread { fill: #e8c99c; }
.runner { fill: #b93a3c; }
.riser { stroke: #30100c; stroke-opacity: 0.3; stroke-width: 6; }
.stair-rod { stroke: #f3cf74; stroke-width: 1.5; stroke-linecap: round; }
.gloom { fill: #24100a; }
.way-up { fill: none; stroke: #fff3d6; stroke-width: 4; stroke-linecap: round; stroke-linejoin: round; }

.up {
  fill: #fff7e2;
  stroke: #b93a3c;
  stroke-width: 9;
  paint-order: stroke;
  font: 800 21px var(--font-sans);
  text-anchor: middle;
  dominant-baseline: central;
}
