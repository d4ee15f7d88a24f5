.bump {
  fill: #ff3b3055;
  stroke: #ff3b30;
  stroke-width: 4;
  pointer-events: none;
  animation: fade 900ms ease-in forwards;
}

@keyframes fade { to { opacity: 0; } }

/* A drag on the board mustn't scroll the page. */
.board { outline: none; touch-action: none; }
.grip { fill: transparent; cursor: grab; }
.grip:active { cursor: grabbing; }
