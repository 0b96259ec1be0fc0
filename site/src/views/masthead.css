header {
  display: flex;
  flex-wrap: wrap;
  align-items: center;
  gap: 0 0.5rem;
  padding: 0.35rem 1rem;
  border-bottom: 5px solid transparent;
  background: linear-gradient(var(--paper) 0 0) padding-box, var(--airmail) border-box;
}

h1 { margin: 0 1.5rem 0 0; font: small-caps 700 1.6rem var(--font-heading); letter-spacing: 0.04em; color: var(--blue); }
i { font-variant: normal; font-weight: 400; color: var(--red); }
header :global([role="tablist"]) { margin: 0; border: none; box-shadow: none; }
#score { margin: 0 0.5rem 0 auto; font: 1.1rem var(--font-heading); }

@media (max-width: 700px) {
  h1 { flex-basis: 100%; margin: 0; font-size: 1.3rem; text-align: center; }
}
