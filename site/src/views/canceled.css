.canceled { position: relative; width: fit-content; max-width: 100%; margin: auto; }
.canceled > :global(.specimen) { width: auto; height: auto; max-height: var(--block-height); }

.postmark {
  position: absolute;
  top: -2rem;
  margin-left: -2.4rem;
  width: 8rem;
  max-width: none;
  rotate: 12deg;
  fill: none;
  stroke: #221f3b;
  stroke-width: 2;
  opacity: 0.72;
}

text { fill: #221f3b; stroke: none; }
.rim { font: 700 12px var(--font-typed); }
.paid { font: 700 25px var(--font-figures); text-anchor: middle; }
