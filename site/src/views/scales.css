/* The height is fixed, so that the map doesn't move under a tear that's being traced. */
.scales {
  display: flex;
  justify-content: center;
  align-items: center;
  gap: 0.15rem 0.5rem;
  height: 3.25rem;
  padding: 0 0.75rem;
  background: var(--paper);
}

p { margin: 0 0.5rem; font: 1.05rem/1.15 var(--font-heading); text-align: center; }

/* The sum's room is fixed too, so that the buttons stay where they are as it changes. */
p:not(:only-child) { width: 28rem; }

strong { font-size: 1.3em; line-height: 0.8; color: var(--red); }
small { display: inline-block; margin-left: 0.4rem; font-size: 0.9em; color: var(--faded); }
button { flex: none; }

@media (max-width: 1050px) {
  p { font-size: 0.94rem; }
}

@media (max-width: 700px) {
  .scales { flex-wrap: wrap; align-content: center; height: 4.75rem; }
  p { flex-basis: 100%; align-content: center; height: 2.6rem; margin: 0; }
}
