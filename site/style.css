@import "stet/look";

@palette { color: #f2b93b; gray: cool }

:root {
  --font-letters: Rockwell, "Roboto Slab", "Bitter", "DejaVu Serif", Georgia, serif;
  --font-heading: var(--font-letters);
  --font-size: 15px;

  /* Backgrounds and buttons. A dark button is the color of the panel. */
  --night: #1b3149;
  --panel: #132436;
  --rule: #ffffff1f;
  --button: #213b56;
  --button-lit: #2f5277;
  --dark-button-lit: #2b4a6b;

  /* Text. */
  --ivory: #fdf8ea;
  --soft-text: #c5d4e3;
  --faint-text: #a9bdd1;
  --ink: #241d15;

  /* The things in the hallway. */
  --plaster: #e9e2d0;
  --floorboard: #dcb584;
  --beam: #33302e;
  --brass: #f5c044;
  --dark-brass: #8a5a0c;
  --picked-ring: #1560bd;
  --yardstick: #7fe3f5;
  --yardstick-ink: #06263a;
  --first-mover: #17948c;
  --first-skin: #f0c3a0;
  --last-mover: #dc5a28;
  --last-skin: #a8704a;
}

html, body { background: var(--panel); }

.page {
  --card: var(--panel);
  --popover: var(--panel);
  display: grid;
  grid-template: auto auto minmax(0, 1fr) / minmax(0, 1fr);
  height: 100dvh;
  background: var(--panel);
  outline: none;
}

button { touch-action: manipulation; }

.masthead button:not(.ghost), .onward button:not(.primary) { background: var(--button); }
.masthead button:enabled:hover, .onward button:not(.primary):hover { background: var(--button-lit); }

.masthead {
  display: flex;
  gap: 0.5rem;
  align-items: center;
  padding: 0.6rem 1.25rem;
  border-bottom: 1px solid var(--rule);
}

.masthead hgroup { display: flex; flex: 1; gap: 1rem; align-items: baseline; }
.masthead p { margin: 0; color: var(--faint-text); }
.masthead button { flex: none; }

h1 { margin: 0; color: var(--ivory); font-size: 1.35rem; }

h2 { margin: 0; color: var(--ivory); font-size: 1rem; }

/* The side panel narrows before the hall gets too narrow for its row of buttons. */
main { display: grid; grid-template: minmax(0, 1fr) / minmax(23rem, 1fr) minmax(16rem, 24rem); }

/* The hallway is drawn on blueprint paper. */
.hall {
  container-type: inline-size;
  display: grid;
  grid-template: minmax(0, 1fr) auto / minmax(0, 1fr);
  gap: 0.5rem;
  padding: 0.75rem 1rem 1rem;
  background:
    linear-gradient(#ffffff08 1px, transparent 0) 0 0 / 24px 24px,
    linear-gradient(90deg, #ffffff08 1px, transparent 0) 0 0 / 24px 24px,
    radial-gradient(#244463, var(--night) 75%);
}

.hall.waiting { place-items: center; grid-template: 1fr / 1fr; color: var(--soft-text); font-size: 1.1rem; }

.waiting p { display: grid; gap: 1rem; text-align: center; }

.board { width: 100%; height: 100%; user-select: none; -webkit-user-select: none; }

.hinted { outline: 3px solid #7be0a0; outline-offset: 2px; }

.clipboard {
  display: flex;
  flex-direction: column;
  gap: 1.25rem;
  padding: 1.25rem;
  overflow-y: auto;
  border-left: 1px solid var(--rule);
}

/*
 * The rest of this sheet has every rule that fits the game to the window's size. A part's own sheet
 * follows these by reading a variable, or by asking for the hall's name, and has no sizes to keep
 * in step. The layout is as above, or else stacked or sideways. Those two must never both apply,
 * and they meet at a width of 34rem and a height of 30rem.
 */

/* Stacked. The panel goes under the hall in an upright window, and in any that's too narrow for both. */
@media (max-width: 52rem) and (orientation: portrait), (width < 40rem) and (height > 30rem), (width < 34rem) {
  .page, main { display: block; height: auto; }
  .page { min-height: 100dvh; }
  .masthead { padding: 0.5rem 0.75rem; }
  h1 { font-size: 1rem; line-height: 1.15; }
  .masthead button[aria-haspopup] svg:first-child { display: none; }
  .hall { container-name: stacked; display: block; padding: 0.25rem 0.25rem 0.75rem; }
  .hall.waiting { display: grid; height: 60dvh; }
  .board { display: block; height: auto; max-height: 52dvh; margin-bottom: 0.25rem; }
  .clipboard { gap: 0.9rem; padding: 0.75rem; border: 0; }

  /* There's no room for the receipt between the replay and its words. */
  .clipboard { --replay-ladder-order: -1; --replay-ladder-height: 7.5rem; }
}

/* Sideways. On a phone's side, the buttons stand beside the hallway to leave it the full height. */
@media (max-height: 30rem) and (min-width: 34rem) {
  .masthead { padding-block: 0.2rem; }
  main { grid-template-columns: minmax(0, 1fr) 17rem; min-height: 12.25rem; }
  .hall { container-name: sideways; padding: 0.25rem 0.5rem; }
  .hall.playing { grid-template: minmax(0, 1fr) / minmax(0, 1fr) auto; }
  .clipboard { gap: 0.75rem; padding: 0.75rem; }

  /* The replay's words come first here too. */
  .clipboard { --replay-ladder-order: -1; --replay-ladder-height: 7.5rem; }
}

/* The sizes below stand alone, and needn't agree with the layouts or with each other. */

/* The squares are small in a narrow window, so the round buttons take up more of them. */
@media (max-width: 36rem) {
  .board { --handle-scale: 1.3; }
}

/* The side panel is at its narrowest here, so the receipt's stamp is smaller. */
@media (40rem <= width < 44rem) {
  .clipboard { --stamp-size: 1.1rem; }
}

/* In a low window, stacked or sideways, the receipt has to fit between the list and the buttons. */
@media (max-height: 30rem) and (orientation: landscape) {
  .clipboard {
    --receipt-gap: 0.15rem;
    --receipt-padding: 0.6rem 0.4rem;
    --receipt-star-size: 1.4rem;
    --stamp-size: 1.1rem;
  }
}

/* How to play has three columns here, so its last lesson's words stand beside their picture. */
@media (min-width: 46rem) {
  .page { --last-lesson-column: span 2; }
}
