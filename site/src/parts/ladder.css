.ladder { --wood: #b98a54; display: flex; margin: 0; padding: 0; list-style: none; }
.ladder button { display: block; width: 100%; text-align: center; cursor: pointer; }
.ladder button:enabled:hover { background: #ffffff14; }
.ladder button:disabled { opacity: 0.7; cursor: not-allowed; }

/* During play the ladder lies on its side, and wraps. */
.ladder.flat { flex-wrap: wrap; row-gap: 0.5rem; padding-left: 3px; }

.ladder.flat li { margin: 0 0 0 -3px; border: 3px solid var(--wood); }
.ladder.flat button { min-height: 2.75rem; padding-inline: 0.55rem; }
.ladder.flat button:focus-visible { outline-color: var(--ivory); outline-offset: -4px; }

/* Beside the replay it stands up, and scrolls by itself to leave the replay where it is. */
.tall {
  --spelling-size: 1.25rem;
  order: var(--replay-ladder-order, 0);
  flex-direction: column;
  width: 12rem;
  min-height: 5.5rem;
  max-height: var(--replay-ladder-height, none);
  overflow-y: auto;
  scroll-padding-block: 1.25rem;
  scrollbar-width: thin;
  margin-inline: auto;
  padding-block: 0.6rem;
  border-inline: 7px solid var(--wood);
  border-radius: 4px;
}

.tall li { margin: 0; border-bottom: 4px solid var(--wood); transition: background 200ms; }
.tall li:first-child { border-top: 4px solid var(--wood); }
.tall button { padding: 0.3rem; }
.tall .ahead button { opacity: 0.55; }
li[aria-current] { background: var(--button-lit); }
