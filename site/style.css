@import "stet/look";

@palette { color: #f2b93b; gray: cool }

:root {
  --font-letters: Rockwell, "Roboto Slab", "Bitter", "DejaVu Serif", Georgia, serif;
  --font-heading: var(--font-letters);
  --night: #16283b;
  --ivory: #fdf8ea;
  --brass: #f5c044;
  --first-mover: #1f9e96;
  --last-mover: #e2622f;
}

body { background: var(--night); }

svg[role="img"] { height: 85dvh; }
