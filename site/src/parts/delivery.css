.trail {
  fill: none;
  stroke: var(--last-mover);
  stroke-width: 5;
  stroke-linecap: round;
  stroke-linejoin: round;
  opacity: 0.75;
}

.trail.first { stroke: var(--first-mover); stroke-width: 8; }

.receipt {
  display: grid;
  gap: var(--receipt-gap, 0.5rem);
  justify-items: center;
  padding-block: var(--receipt-padding, 1.1rem 0.9rem);
  padding-inline: 1rem;
  border-radius: 0.3rem;
  background: var(--ivory);
  color: var(--ink);
  text-align: center;
}

.receipt p { margin: 0; }
.totals { color: #62574a; font-size: 0.875rem; }

.stars {
  --star-size: var(--receipt-star-size, 2rem);
  display: flex;
  gap: 1.5rem;
  margin: 0;
  padding: 0;
  list-style: none;
}

.stars li { display: grid; justify-items: center; margin: 0; font-size: 0.8rem; }
.missed { color: #7a6f61; text-decoration: line-through; }

/* The heading is a rubber stamp. */
.receipt h2 {
  margin-bottom: 0.3rem;
  padding: 0.1rem 0.8rem;
  border: 4px double;
  border-radius: 0.4rem;
  color: #b02f31;
  font: 800 var(--stamp-size, 1.5rem) var(--font-letters);
  letter-spacing: 0.1em;
  text-transform: uppercase;
  rotate: -4deg;
}

@media (prefers-reduced-motion: no-preference) {
  .receipt h2 { animation: stamp 320ms ease-in; }
}

@keyframes stamp { from { scale: 2.2; opacity: 0; } }

.onward { position: sticky; bottom: 0; display: flex; gap: 0.5rem; margin-top: auto; }
.onward > :global(*) { flex: 1; min-height: 2.75rem; }
