.helm {
  --button-size: 2.25rem;
  display: flex;
  flex-direction: column;
  justify-content: center;
  align-items: center;
  gap: 1rem;
  padding: 0 0.25rem;
  background: #123c48;
}

.arrows, .helm :global(.zoomable-buttons) { position: static; display: flex; flex-direction: inherit; gap: 0.25rem; }

/* Two quick taps mustn't zoom the whole page. */
.helm, .helm :global(button) { touch-action: manipulation; }

.helm :global(button) {
  width: var(--button-size);
  height: var(--button-size);
  min-width: 0;
  min-height: 0;
  border: 1px solid #ffffff40;
  background: #ffffff14;
  color: var(--paper);
  outline-color: var(--gold);
}

@media (max-width: 900px) {
  .helm { --button-size: 2.5rem; flex-direction: row; }
}
