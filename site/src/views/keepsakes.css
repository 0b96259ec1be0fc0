.keepsakes { display: flex; flex-wrap: wrap; justify-content: center; align-items: end; gap: 1.5rem; margin: 1rem 0 2.5rem; padding: 0; list-style: none; }
li { display: flex; flex-direction: column; align-items: center; gap: 0.5rem; max-width: 100%; margin: 0; }
p { max-width: 9rem; margin: 0; font-size: 0.95rem; font-style: italic; line-height: 1.2; color: var(--faded); }

/* A long game sends hundreds of stamps home, and laying them all out at once takes seconds. */
li > :global(.specimen) { height: auto; zoom: 0.7; content-visibility: auto; }
