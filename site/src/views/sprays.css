path { fill: none; stroke-linecap: round; stroke-linejoin: round; pointer-events: none; }
.casing { stroke: #f6f4ef; stroke-width: 8; }
.arrow { stroke: color-mix(in srgb, currentColor 72%, black); stroke-width: 3.5; }
:global(.on-plan) .casing { stroke: #292826; stroke-width: 11; }
:global(.on-plan) .arrow { stroke: color-mix(in srgb, currentColor 55%, white); stroke-width: 5; }
.ink { stroke: #5d6062; stroke-width: 1.6; }
text { fill: #5d6062; text-anchor: middle; }
