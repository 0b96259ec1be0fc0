.specimen { display: block; max-width: 100%; max-height: 100%; overflow: visible; }
.shadow { fill: #2b1d0e; fill-opacity: 0.4; }
.print { fill: none; stroke-linejoin: round; }

/* The paper is painted over its own outline, which leaves a fine line along the picture's edge. */
.keyline { fill: #fffcf2; stroke: #3b4a35; stroke-width: 1.2; paint-order: stroke; }
.teeth { stroke: #fffcf2; stroke-width: 1.8; }

.meadow { fill: #c9d98f; }
.ground-forest { fill: #6f9f62; }
.ground-town { fill: #e6bfa0; }
.ground-lake { fill: #62aed6; }
.border-forest { stroke: #527f4e; stroke-width: 1; }
.border-town { stroke: #9a6c50; stroke-width: 1.6; stroke-dasharray: 3 1; }
.border-lake { stroke: #2f6d96; stroke-width: 1; }

.bank { stroke: #2f6d96; stroke-width: 11; }
.river { stroke: #62aed6; stroke-width: 9; }
.spring-bank { stroke: #2f6d96; stroke-width: 16; stroke-linecap: round; }
.spring { stroke: #62aed6; stroke-width: 14; stroke-linecap: round; }
.current { stroke: #e3f4f7; stroke-width: 0.8; stroke-dasharray: 6 7; }

.ballast { stroke: #e2d3b0; stroke-width: 11; }
.rails { stroke: #38302c; stroke-width: 6; }
.between-rails { stroke: #e2d3b0; stroke-width: 3.8; }
.sleepers { stroke: #4d3a2c; stroke-width: 9; stroke-dasharray: 1.1 3.4; }
.buffer { stroke: #b23a2a; stroke-width: 8; stroke-linecap: square; }
.bridge { stroke: #b23a2a; stroke-width: 1.8; }
.piers { fill: #d5cec0; stroke: #33302b; stroke-width: 0.7; }

.props { stroke: #2d3128; stroke-width: 0.7; stroke-linecap: round; }

/* As in a real series, each face value has its own ink. */
.value > * { scale: 1.1; }
.value tspan { font-size: 9px; }
.value rect { stroke: #fffcf2; stroke-width: 1.3; }
.value text { fill: #fffcf2; font: 700 13.5px var(--font-figures); text-anchor: middle; }
.ink-1 { fill: #3f6b45; }
.ink-2 { fill: #b23a3a; }
.ink-3 { fill: #664a8f; }
.ink-4 { fill: #7d5330; }
.ink-5 { fill: #2a5590; }
.ink-6 { fill: #b85c14; }
.ink-7 { fill: #30343b; }
.ink-8 { fill: #a12f6c; }
.ink-9 { fill: #15706f; }

@media (max-width: 700px) {
  .value > * { scale: 1.35; }
  .value text { font-size: 16px; }
}
