.strip { opacity: 0.72; }
path, circle { fill: none; }
.edge { stroke: #06263a; stroke-width: 35; }
.face { stroke: var(--yardstick); stroke-width: 30; }
.middle { stroke: var(--yardstick); stroke-width: 16; }

/* The strip begins 6 units into a square, and has a tick every 12 and a line every 60. */
.ticks { stroke: #06263a; stroke-width: 30; stroke-dasharray: 2 10; stroke-dashoffset: 7; }
.joints { stroke: #06263a; stroke-width: 30; stroke-dasharray: 2 58; stroke-dashoffset: 7; }

.rim { stroke: #06263a; stroke-width: 12; }
.pivot { stroke: var(--brass); stroke-width: 7; }
.picked { fill: #ffffff50; stroke: #1560bd; stroke-width: 4; }
