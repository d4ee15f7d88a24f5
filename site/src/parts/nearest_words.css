.nearest { margin: 0; color: var(--soft-text); line-height: 1.45; }
b { color: var(--ivory); }
