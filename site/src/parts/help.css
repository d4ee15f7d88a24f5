.help { --modal-width: 48rem; }

.lessons { display: grid; grid-template-columns: repeat(auto-fit, minmax(12rem, 1fr)); gap: 1.25rem; }
.lessons svg { display: block; width: 100%; max-height: 9rem; border-radius: 0.5rem; background: var(--floorboard); }
.lessons h3 { margin: 0.6rem 0 0.2rem; color: var(--brass); }
.lessons p { margin: 0; font-size: 0.9rem; }

/* The last lesson's words stand beside its picture, if there's room. */
.measuring { display: grid; grid-column: var(--last-lesson-column, auto); gap: 0.4rem; align-content: start; }
.measuring h3 { margin: 0; }
