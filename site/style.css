@import "stet/look";

@palette { color: #a8322a; gray: warm }

:root {
  --sea: #215e6e;
  --sand: #dfc48c;
  --font-figures: "Times New Roman", "Liberation Serif", serif;
}

.app { display: grid; height: 100dvh; }

/* Hiding the sprites with `display` would turn off their clip path and pattern. */
.sprites { position: absolute; width: 0; height: 0; }
