.letters {
  display: flex;
  flex-direction: column;
  gap: 0.8rem;
  padding: 0.9rem 1rem;
  overflow: auto;
  background: var(--desk);
  outline-color: var(--gold);
  outline-offset: -3px;
}

article {
  flex: none;
  padding: 0.55rem 0.85rem;
  border: 5px solid transparent;
  background: linear-gradient(var(--paper) 0 0) padding-box, var(--airmail) border-box;
  box-shadow: 0 2px 7px #0007;
  rotate: 0.4deg;
  animation: arrive 0.5s ease-out;
  transition: box-shadow 0.2s;
}

article:nth-child(even) { rotate: -0.5deg; }
article.ready { box-shadow: 0 0 0 3px var(--gold), 0 2px 16px var(--gold); }

h2 { display: flex; justify-content: space-between; align-items: baseline; margin: 0; font: 700 1.2rem var(--font-heading); }
h2 small { font: 0.7rem var(--font-typed); letter-spacing: 0.08em; text-transform: uppercase; }
.message { margin: 0.15rem 0 0.4rem; font: italic 1rem/1.2 var(--font-heading); color: var(--blue); }

ul { margin: 0; padding: 0; list-style: none; font-size: 0.875rem; }
li { display: flex; align-items: center; gap: 0.45rem; margin: 0; line-height: 1.45; }
.postscript { color: var(--faded); }
.met { color: #25623a; }
.tick { display: grid; flex: none; place-content: center; width: 0.95rem; height: 0.95rem; border: 1px solid; border-radius: 2px; font-size: 0.75rem; }
.postscript .tick { border-style: dashed; }
.met .tick { border: none; background: #25623a; color: white; }

footer { display: flex; justify-content: space-between; align-items: center; gap: 0.5rem; margin-top: 0.3rem; }
button:disabled { opacity: 1; border: 1px dashed #b9ab90; background: none; box-shadow: none; color: var(--faded); }
.postage { margin: 0; font: 1rem var(--font-heading); }
.postage strong { color: var(--red); font-size: 1.2em; }
.postage small { color: var(--faded); font-family: var(--font-sans); }

@keyframes arrive { from { opacity: 0; translate: 0 2rem; } }

@media (max-width: 900px) {
  .letters { flex-direction: row; scroll-snap-type: x mandatory; }
  article { width: min(21rem, 85vw); scroll-snap-align: center; }
}
