@import "stet/look";

@palette { color: #a8322a; gray: warm }

:root {
  --sea: #215e6e;
  --sand: #dfc48c;
  --paper: #fbf5e6;
  --red: #a8322a;
  --font-heading: "Iowan Old Style", "Palatino Linotype", Palatino, Georgia, "Liberation Serif", serif;
  --gold: #f2c14e;
  --stock-card: #1d2326;
  --font-figures: "Times New Roman", "Liberation Serif", serif;
}

.app { display: grid; grid-template-rows: 1fr auto; height: 100dvh; }

/* Hiding the sprites with `display` would turn off their clip path and pattern. */
.sprites { position: absolute; width: 0; height: 0; }
