.speller { display: grid; gap: 0.6rem; outline: none; }
h3 { margin: 0 0 0.3rem; color: var(--faint-text); font: 500 0.8rem var(--font-sans); }
.options { display: flex; flex-wrap: wrap; gap: 0.375rem; }
p { margin: 0; font-size: 0.85rem; line-height: 2.25rem; }

.option {
  display: inline-flex;
  gap: 0.25rem;
  align-items: center;
  width: auto;
  min-height: 2.25rem;
  padding: 0 0.55rem;
  border: 1px solid #ffffff30;
  border-radius: 0.45rem;
  background: var(--button);
  cursor: pointer;
}

.option:enabled:hover { background: var(--button-lit); }
.adds_hinge .option { border-color: var(--brass); }
.option.picked { box-shadow: 0 0 0 2px var(--ivory); }
.option.locked { border-style: dashed; background: none; opacity: 0.65; cursor: not-allowed; }
.option:disabled { opacity: 0.4; cursor: not-allowed; }

.spelling { color: var(--ivory); font: 700 var(--spelling-size, 0.95rem) var(--font-letters); letter-spacing: 0.05em; }
.brass { color: var(--brass); }
.changed { text-decoration: underline 2px; text-underline-offset: 0.22em; }
