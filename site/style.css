@import "stet/look";

@palette { color: #a8322a; gray: warm }

:root {
  --sea: #215e6e;
  --sand: #dfc48c;
  --paper: #fbf5e6;
  --red: #a8322a;
  --blue: #28477a;
  --faded: #6d6252;
  --gold: #f2c14e;
  --old-gold: #b57f0c;
  --stock-card: #1d2326;
  --desk: repeating-linear-gradient(91deg, #0000 0 17px, #0000000d 19px 22px, #0000 24px 43px) #5b3d2a;
  --airmail: repeating-linear-gradient(
    135deg, #c0453b 0 12px, var(--paper) 0 22px, #355c9a 0 34px, var(--paper) 0 44px
  );
  --font-heading: "Iowan Old Style", "Palatino Linotype", Palatino, "Liberation Serif", serif;
  --font-figures: "Times New Roman", "Liberation Serif", serif;
  --font-typed: "Courier New", "Liberation Mono", monospace;
  --radius: 4px;
}

.app { display: grid; grid-template: auto minmax(0, 1fr) / minmax(0, 1fr); min-height: 100dvh; }
.room { height: 100%; margin: 0; padding: 0; }
.desk { display: grid; grid-template: minmax(0, 1fr) / minmax(0, 1fr) 25rem; height: 100%; }
.workspace { display: grid; grid-template: minmax(0, 1fr) auto auto / minmax(0, 1fr); }
.office { display: grid; grid-template: auto minmax(0, 1fr) / minmax(0, 1fr); }
.chart { display: grid; grid-template: minmax(0, 1fr) / minmax(0, 1fr) auto; }

/* Hiding the sprites with `display` would turn off their clip path and pattern. */
.sprites { position: absolute; width: 0; height: 0; }

/* Toasts lie over the map, so the pointer goes through them. They all fade by themselves. */
.toasts { --toasts-inset: 4.25rem auto auto 1rem; }
.toasts, .toast { pointer-events: none; }
.toast button { display: none; }

/* The desk fits a wide window. The album always scrolls with the page, so that the keys scroll it
   wherever the focus is. */
@media (width > 900px) {
  .app:has(.desk) { height: max(100dvh, 32rem); }
}

@media (width > 900px) and (min-height: 32rem) {
  .app > header { position: sticky; top: 0; z-index: 2; }
  .album button { scroll-margin-top: 4.25rem; }
}

@media (max-width: 900px) {
  .desk { grid-template: auto 1fr / minmax(0, 1fr); }
  .workspace { max-height: max(32rem, 100dvh - 16rem); }

  /* A finger on the map can't scroll, so the window always has 48 pixels above it or below it. */
  .chart { grid-template: minmax(0, calc(100svh - 2 * 48px)) 3rem / minmax(0, 1fr); }
}

@media (prefers-reduced-motion: reduce) {
  * { animation-duration: 0s !important; transition: none !important; }
}
