.measure { display: grid; gap: 0.5rem; outline: none; }
.buttons { display: flex; flex-wrap: wrap; gap: 0.375rem 0.5rem; align-items: center; }
small { color: var(--faint-text); }
.way:empty { margin-top: -0.5rem; }

/* Show the way is another file's button, and gets these rules by having a class from this one. */
.buttons button { min-height: 2.5rem; background: var(--button); }
.buttons button:enabled:hover { background: var(--button-lit); }

.marks { display: flex; gap: 2px; }

.marks button {
  display: grid;
  flex: 1;
  place-items: center;
  min-width: 0;
  height: 2.75rem;
  border-radius: 0;
  background: repeating-linear-gradient(90deg, #0000 0 calc(20% - 1px), var(--yardstick-ink) 0 20%) top / 100% 5px no-repeat var(--yardstick);
  color: var(--yardstick-ink);
  font-weight: 700;
  opacity: 1;
  cursor: pointer;
}

.marks button:disabled { height: 2.25rem; background-color: #8fa9bd; cursor: default; }
.marks .tip { color: color-mix(in srgb, var(--yardstick-ink) 60%, transparent); cursor: not-allowed; }
.marks span { width: 1.7rem; border-radius: 50%; line-height: 1.7rem; text-align: center; }
[aria-pressed="true"] span { background: var(--brass); box-shadow: 0 0 0 2px var(--yardstick-ink); }
