.help { width: min(40rem, 94vw); max-width: none; background: var(--paper); }
header { display: flex; justify-content: space-between; align-items: center; }
h2 { margin: 0; font: small-caps 700 1.7rem var(--font-heading); color: var(--blue); }
p, figcaption { margin: 0.6rem 0; font: 1.1rem/1.3 var(--font-heading); color: inherit; }
b { color: var(--red); }

figure { display: grid; grid-template-columns: repeat(auto-fit, minmax(14rem, 1fr)); align-items: center; gap: 0.25rem 1.25rem; margin: 1rem 0; }
figure > :global(svg) { height: auto; }

ul { display: flex; flex-wrap: wrap; justify-content: space-around; gap: 0.5rem; margin: 0 0 1rem; padding: 0; list-style: none; }
li { display: grid; justify-items: center; margin: 0; font-size: 0.8rem; }
li svg { width: 3.5rem; stroke: #2d3128; stroke-width: 0.7; stroke-linejoin: round; }
