.album { height: 100%; padding: clamp(0.5rem, 2vw, 1.5rem); background: var(--desk); }

.leaf {
  --block-height: 15rem;
  max-width: 74rem;
  margin: auto;
  padding: clamp(1.75rem, 4vw, 3rem);
  outline: 4px double #a68d5f;
  outline-offset: -0.9rem;
  background: #eadfc4;
  box-shadow: 0 3px 14px #0008;
  font-family: var(--font-heading);
  text-align: center;
}

h2 { margin: 0; font: small-caps 2.4rem var(--font-heading); letter-spacing: 0.08em; }
h3 { margin: 0; font: small-caps 700 1.3rem var(--font-heading); letter-spacing: 0.03em; }
p { margin: 0; }
.progress { font-size: 1.1rem; font-style: italic; }

.ledger, .account { display: flex; justify-content: center; gap: clamp(0.75rem, 4vw, 3rem); margin: 1rem 0 0; padding: 0.6rem 0; border-block: 1px solid #a68d5f; }
.account { margin: 0; border-top: none; }
.ledger div, .account div { display: flex; flex-direction: column-reverse; justify-content: start; }
dt { font-size: 0.95rem; color: var(--faded); }
dd { margin: 0; font-size: 1.6rem; line-height: 1.1; color: var(--red); }
.account dd { font-size: clamp(1.2rem, 5vw, 1.6rem); }

.mounts { display: grid; grid-template-columns: repeat(auto-fill, minmax(min(18rem, 100%), 1fr)); gap: 2rem; margin: 2rem 0; }
figure { display: grid; grid-template: 1fr auto / minmax(0, 1fr); gap: 0.8rem; margin: 0; padding: 1.5rem 1.25rem 0; }
figcaption { min-height: 7.5rem; color: inherit; }
.rating { font-size: 1.2rem; line-height: 1.2; color: var(--old-gold); }
.contents { font: 0.75rem/1.5 var(--font-typed); }
q { display: block; font-size: 1.05rem; font-style: italic; line-height: 1.25; color: var(--blue); }

.vacant { display: grid; place-content: center; place-self: center; width: 70%; height: 8rem; border: 1px dashed #a68d5f; font-size: 1.1rem; font-variant: small-caps; color: var(--faded); }
