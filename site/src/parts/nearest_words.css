.nearest { margin: 0; color: #c5d4e3; line-height: 1.45; }
b { color: var(--ivory); }
