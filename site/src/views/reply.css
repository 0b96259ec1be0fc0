.reply { width: min(37rem, 94vw); max-width: none; background: var(--paper); text-align: center; }

.envelope {
  --block-height: 32vh;
  padding: 2.5rem 2.6rem 1rem;
  border: 8px solid transparent;
  background: linear-gradient(#e9dab8 0 0) padding-box, var(--airmail) border-box;
  box-shadow: 0 3px 10px #0004;
  rotate: -1.2deg;
}

.address { margin: 1rem 0 0; font: 1.05rem/1.35 var(--font-typed); }

blockquote { margin: 1.25rem 0 0.75rem; padding: 0; border: none; font: italic 1.35rem/1.25 var(--font-heading); color: var(--blue); }

ul { display: grid; grid-template-columns: repeat(3, 1fr); gap: 0.5rem; margin: 0 0 1rem; padding: 0; list-style: none; }
li { margin: 0; font-size: 0.875rem; color: var(--faded); }
li::before { content: "☆"; display: block; font-size: 2.2rem; line-height: 1.1; }
.earned { color: inherit; }
.earned::before { content: "★"; color: var(--old-gold); }

.finale { margin: 0 0 1rem; padding: 0.6rem; border-block: 3px double var(--old-gold); font: 1.1rem/1.25 var(--font-heading); }
