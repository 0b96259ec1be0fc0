.sea { position: relative; min-height: 0; background: var(--sea); overflow: hidden; }
.sea > svg { position: absolute; inset: 0; width: 100%; height: 100%; }

.coast { fill: none; stroke-linecap: round; }
.band-1 { stroke: #357684; stroke-width: 124; }
.band-2 { stroke: #276978; stroke-width: 121; }
.band-3 { stroke: #4c929b; stroke-width: 88; }
.band-4 { stroke: #337d89; stroke-width: 85; }
.band-5 { stroke: #7fbcb9; stroke-width: 60; }
.band-6 { stroke: #4f9da1; stroke-width: 57; }
.band-7 { stroke: #e2f2e8; stroke-width: 37; }
.band-8 { stroke: var(--sand); stroke-width: 32; fill: var(--sand); }
.sand { fill: var(--sand); }
