.designer { width: min(46rem, 100vw - 0.75rem); max-width: none; max-height: none; padding: 0; overflow: hidden; background: var(--paper); }

/* The choices scroll by themselves, so the stamp and its price stay in sight. */
.sheet {
  display: grid;
  grid-template: "proof choices" auto "bill choices" minmax(0, 1fr) "bill footer" auto / min(16rem, 38dvh) minmax(0, 1fr);
  gap: 0.6rem 1.25rem;
  max-height: calc(100dvh - 0.75rem);
  padding: 1.1rem;
}

.proof { grid-area: proof; width: 100%; max-height: 100%; border-radius: var(--radius); background: var(--sea); }
.chosen { fill: none; stroke: var(--gold); stroke-width: 3; }

.bill { grid-area: bill; overflow: auto; font: 1rem/1.2 var(--font-heading); }
h2 { margin: 0 0 0.2rem; font: small-caps 700 1.25rem/1.1 var(--font-heading); color: var(--blue); }
dl { display: block; margin: 0; }
dl div { display: flex; justify-content: space-between; }
dt, dd { margin: 0; font: inherit; color: inherit; }
.total { margin-top: 0.15rem; border-top: 1px solid; font-size: 1.15em; font-weight: 700; }
#shortfall { min-height: 1.2em; margin: 0.2rem 0 0; font-weight: 700; color: var(--red); }

.sheet > :global(.choices) { grid-area: choices; margin: -3px; padding: 3px; overflow: auto; }

footer { grid-area: footer; display: flex; justify-content: end; gap: 0.5rem; margin: 0; }

@media (max-width: 560px) {
  .sheet { grid-template: "proof bill" minmax(0, auto) "choices choices" minmax(3rem, 1fr) "footer footer" auto / 10.25rem minmax(0, 1fr); gap: 0.5rem 0.6rem; padding: 0.6rem; }
  .bill { font-size: 0.94rem; }
  footer button { flex: 1; }
}
