.speech { display: flex; gap: 0.75rem; align-items: flex-start; scroll-margin: 0.5rem; }
.first { --overalls: var(--first-mover); --skin: var(--first-skin); }
.last { --overalls: var(--last-mover); --skin: var(--last-skin); }

svg { flex: none; width: 3.25rem; height: 3.25rem; }
.backdrop { fill: var(--plaster); }
.overalls { fill: var(--overalls); }
.face { fill: var(--skin); }
.hair { fill: #33231a; }
.smile { fill: none; stroke: #33231a; stroke-width: 1.5; stroke-linecap: round; }

/* There's room for three lines, so that the things below don't jump as the remarks change. */
p {
  flex: 1;
  min-height: calc(3lh + 1.2rem);
  margin: 0;
  padding: 0.6rem 0.85rem;
  border-radius: 0.2rem 0.9rem 0.9rem;
  background: var(--ivory);
  color: var(--ink);
  line-height: 1.35;
}

b { color: color-mix(in srgb, var(--overalls) 70%, black); }
