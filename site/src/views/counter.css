.counter {
  display: flex;
  justify-content: space-between;
  align-items: center;
  gap: 0.5rem;
  height: 3rem;
  padding: 0 1rem;
  background: var(--stock-card);
  color: var(--paper);
}

p { margin: 0; font: 1.1rem var(--font-heading); }
p :global(svg) { margin-right: 0.4rem; color: var(--gold); }
strong { font-size: 1.3em; color: var(--gold); }
button { min-width: 9.5rem; color: var(--paper); background: #ffffff14; border-color: #ffffff40; outline-color: var(--gold); }
