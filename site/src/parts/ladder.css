.ladder { --wood: #b98a54; display: flex; margin: 0; padding: 0; list-style: none; }

/* During play the ladder lies on its side, and wraps. */
.ladder:not(.tall) { flex-wrap: wrap; row-gap: 0.5rem; padding-left: 3px; }

.ladder:not(.tall) li {
  margin: 0 0 0 -3px;
  padding: 0.2rem 0.55rem;
  border: 3px solid var(--wood);
}

.tall {
  --spelling-size: 1.25rem;
  flex-direction: column;
  width: 12rem;
  margin-inline: auto;
  padding-block: 0.6rem;
  border-inline: 7px solid var(--wood);
  border-radius: 4px;
}

.tall li { margin: 0; border-bottom: 4px solid var(--wood); transition: background 200ms; }
.tall li:first-child { border-top: 4px solid var(--wood); }
.tall button { display: block; width: 100%; padding: 0.3rem; text-align: center; cursor: pointer; }
.tall button:hover { background: #ffffff14; }
.ahead button { opacity: 0.55; }
li[aria-current] { background: #2f5277; }
