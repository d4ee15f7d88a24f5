.bump {
  fill: #ff3b3055;
  stroke: #ff3b30;
  stroke-width: 4;
  pointer-events: none;
  animation: fade 900ms ease-in forwards;
}

@keyframes fade { to { opacity: 0; } }
