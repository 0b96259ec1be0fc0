.sea { position: relative; min-height: 0; background: var(--sea); overflow: hidden; }
.sea > svg { position: absolute; inset: 0; width: 100%; height: 100%; }

.coast { fill: none; stroke-linecap: round; }
.band-1 { stroke: #357684; stroke-width: 124; }
.band-2 { stroke: #276978; stroke-width: 121; }
.band-3 { stroke: #4c929b; stroke-width: 88; }
.band-4 { stroke: #337d89; stroke-width: 85; }
.band-5 { stroke: #7fbcb9; stroke-width: 60; }
.band-6 { stroke: #4f9da1; stroke-width: 57; }
.band-7 { stroke: #e2f2e8; stroke-width: 37; }
.band-8 { stroke: var(--sand); stroke-width: 32; fill: var(--sand); }
.sand { fill: var(--sand); }

.land { will-change: transform; }
.chart-edge { fill: none; stroke: #fffcf288; stroke-width: 4; stroke-dasharray: 25 12; }

#map { touch-action: none; user-select: none; cursor: crosshair; outline-offset: -3px; }
#map:not(:focus-visible) { outline: none; }
.offer { stroke: #fffcf2; stroke-width: 2.5; stroke-linecap: round; cursor: pointer; }
.offer rect { fill: #12414e66; stroke-dasharray: 0.1 7; stroke-width: 3.2; }
.preview, .cursor { pointer-events: none; }
.cursor { fill: none; stroke-width: 4; }
#map:focus-visible .cursor { stroke: var(--gold); }

.trail, .trail-edge, .halo { fill: none; stroke-linecap: round; stroke-linejoin: round; }
.trail-edge { stroke: #fffcf2; stroke-width: 10; }
.trail { stroke: #123c48; stroke-width: 4; }
.trail-end { fill: var(--red); stroke: #fffcf2; stroke-width: 2.5; }
.left-behind { fill: #123c48; opacity: 0.28; }
.gap { fill: #123c48; stroke: #123c48aa; stroke-width: 9; stroke-linejoin: round; }
.halo { stroke: var(--gold); stroke-width: 6; }
.loose { translate: -3px -5px; animation: lift 0.2s ease-out; }
.in-flight { transform-box: fill-box; transform-origin: center; animation: fly 0.9s ease-in forwards; }

@keyframes fly {
  30% { transform: translate(-14px, -18px) rotate(-5deg) scale(1.06); opacity: 1; }
  to { transform: translate(600px, -260px) rotate(22deg) scale(0.5); opacity: 0; }
}

@keyframes lift { from { translate: 0 0; } }

.guide { fill: none; stroke-linejoin: round; }
.guide-edge { stroke: #fffcf2; stroke-width: 7; }
.guide-line { stroke: var(--red); stroke-width: 3.5; stroke-dasharray: 9 6; animation: march 1s linear 20; }
.guide-tag { fill: var(--red); stroke: #fffcf2; stroke-width: 1.5; }
.guide text { fill: #fffcf2; font: italic 15px var(--font-figures); text-anchor: middle; }

@keyframes march { to { stroke-dashoffset: -15; } }
