.so-far {
  display: grid;
  gap: 0.6rem;
  margin-top: auto;
  padding-top: 1rem;
  border-top: 1px solid var(--rule);
}

header { display: flex; justify-content: space-between; align-items: baseline; }
.totals { margin: 0; color: var(--soft-text); }
