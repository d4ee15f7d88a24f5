.strip { opacity: 0.72; }
path, circle { fill: none; }
.edge { stroke: var(--yardstick-ink); stroke-width: 35; }
.face { stroke: var(--yardstick); stroke-width: 30; }
.middle { stroke: var(--yardstick); stroke-width: 16; }

/* The strip begins 6 units into a square, and has a tick every 12 and a line every 60. */
.ticks { stroke: var(--yardstick-ink); stroke-width: 30; stroke-dasharray: 2 10; stroke-dashoffset: 7; }
.joints { stroke: var(--yardstick-ink); stroke-width: 30; stroke-dasharray: 2 58; stroke-dashoffset: 7; }

.rim { stroke: var(--yardstick-ink); stroke-width: 12; }
.pivot { stroke: var(--brass); stroke-width: 7; }
.picked { fill: #ffffff50; stroke: var(--picked-ring); stroke-width: 4; }
