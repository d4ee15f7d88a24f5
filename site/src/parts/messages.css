.message {
  display: flex;
  gap: 0.75rem;
  justify-content: center;
  align-items: center;
  padding: 0.15rem 0.75rem;
  background: var(--brass);
  color: var(--ink);
}

p { margin: 0; font-size: 0.9rem; line-height: 1.3; }
button { flex: none; min-height: 2.25rem; color: inherit; text-decoration: underline; }
button:focus-visible { outline-color: var(--ink); }
