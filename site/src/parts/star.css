.star {
  width: var(--star-size, 1rem);
  height: var(--star-size, 1rem);
  fill: #0000001f;
  stroke: currentColor;
  stroke-opacity: 0.35;
  stroke-linejoin: round;
}

.earned { fill: var(--brass); stroke: #8a5a0c; stroke-opacity: 1; }
