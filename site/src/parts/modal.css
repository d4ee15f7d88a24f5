.modal { width: min(var(--modal-width), 100vw - 1.5rem); max-width: none; background: var(--night); }
header { display: flex; justify-content: space-between; align-items: center; }
h2 { font: 700 1.25rem var(--font-letters); }
