.jobs { --modal-width: 40rem; }
.street { display: flex; flex-wrap: wrap; gap: 1.5rem; align-items: flex-end; }

.house {
  position: relative;
  display: grid;
  flex: 3 1 17rem;
  gap: 0;
  margin: 2.4rem 0.6rem 0;
  border-bottom: 8px solid #8a8f96;
  background: #8c4636;
}

/* The roof. */
.house::before {
  content: "";
  position: absolute;
  inset: auto -0.6rem 100%;
  height: 2.4rem;
  background: #4a5c72;
  clip-path: polygon(0 100%, 12% 30%, 70% 30%, 70% 0, 78% 0, 78% 30%, 88% 30%, 100% 100%);
}

.storey {
  display: flex;
  gap: 0.75rem;
  align-items: center;
  padding: 0.3rem 0.75rem;
  border-radius: 0;
  border-top: 2px solid #6f3427;
  color: var(--ivory);
  text-decoration: none;
}

.storey:hover, .storey[aria-current] { background: #ab5843; }
.floor-number { width: 1.5rem; font-weight: 700; text-align: right; }

.window {
  flex: 1;
  padding: 0.1rem;
  border: 2px solid var(--plaster);
  background: var(--panel);
  font: 700 0.9rem/1.4 var(--font-letters);
  letter-spacing: 0.12em;
  text-align: center;
}

/* The light goes on once the floor's word has been delivered. */
.lit { background: #ffe08a; color: var(--ink); box-shadow: 0 0 12px #ffe08a88; }
.stars { display: flex; gap: 0.1rem; }

.odd-jobs { display: grid; flex: 2 1 12rem; gap: 0.6rem; }
.odd-jobs h3, .odd-jobs p { margin: 0; }
.odd-jobs p { color: var(--soft-text); font-size: 0.9rem; }
.odd-jobs button { justify-content: space-between; min-height: 2.75rem; background: var(--panel); }
.odd-jobs button:hover { background: var(--dark-button-lit); }
