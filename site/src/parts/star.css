.star {
  width: var(--star-size, 1rem);
  height: var(--star-size, 1rem);
  fill: #0000001f;
  stroke: currentColor;
  stroke-opacity: 0.35;
  stroke-linejoin: round;
}

.earned { fill: var(--brass); stroke: var(--dark-brass); stroke-opacity: 1; }
