.toolbar { display: flex; gap: 1.5rem; justify-content: center; align-items: center; }
.toolbar.for-play { flex-wrap: wrap; }
.toolbar .group { display: flex; gap: 0.375rem; }
.toolbar button { min-width: 2.75rem; min-height: 2.75rem; background: var(--panel); }
.toolbar button:enabled:hover { background: var(--dark-button-lit); }

input[type="range"] { flex: 0 1 20rem; min-width: 0; }
.move-count { flex: none; min-width: 7.5rem; color: var(--soft-text); font-variant-numeric: tabular-nums; }

/* In a narrow hall the buttons give up their words, and then their gaps, but never their size. */
@container (width < 34rem) {
  .toolbar { --space: clamp(0rem, (100cqi - 7 * 2.75rem) / 8, 0.25rem); gap: calc(2 * var(--space)); }
  .toolbar .group { gap: var(--space); }
  .toolbar button { padding-inline: 0; }
  .toolbar .wide-only { display: none; }
}

/* style.css names the hall after the page's layout, and these two ask only for that name. */
@container stacked (width > 0) {
  .toolbar.for-replay { gap: 0.5rem; padding-inline: 0.25rem; }
}

@container sideways (width > 0) {
  .toolbar.for-play { gap: 0.25rem; }
  .toolbar .group { flex-direction: column; gap: 0.25rem; }
  .toolbar button { padding-inline: 0; }
  .toolbar .wide-only { display: none; }
}
