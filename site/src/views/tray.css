.tray {
  display: flex;
  justify-content: center;
  align-items: center;
  gap: clamp(0.5rem, 2vw, 1.75rem);
  padding: 0.9rem clamp(0.5rem, 2vw, 1.5rem) 0.75rem;
  background: var(--stock-card);
}

.stock {
  position: relative;
  display: grid;
  grid-template-columns: repeat(5, minmax(0, min(6.75rem, 13vh)));
  gap: clamp(0.25rem, 1.2vw, 1.1rem);
  outline: none;
}

/* The strip of glassine that the stamps are tucked behind. */
.stock::after {
  content: "";
  position: absolute;
  z-index: 1;
  inset: 88% -0.4rem -0.35rem;
  border-top: 1px solid #ffffff70;
  background: #ffffff24;
  pointer-events: none;
}

.pocket { padding: 0; cursor: grab; touch-action: none; user-select: none; transition: transform 0.15s; }
.pocket :global(svg), .carried :global(svg) { width: 100%; height: auto; }
.pocket:hover { transform: translateY(-4%); }
.pocket[aria-pressed="true"] { transform: translateY(-13%) rotate(-3deg); filter: drop-shadow(0 0 7px var(--gold)); }

.carried { position: fixed; z-index: 5; width: 3.25rem; rotate: -6deg; pointer-events: none; }

.tools { display: grid; gap: 0.4rem; }
.tools button { color: var(--paper); background: #ffffff14; border-color: #ffffff40; }
