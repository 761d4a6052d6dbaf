text { fill: var(--chalk); }
.tick { fill: var(--faint); }
.axis { stroke: var(--faint); }
.grid { stroke: #fff; stroke-opacity: 0.08; }
ellipse { fill: #fff; fill-opacity: 0.04; stroke: var(--faint); stroke-dasharray: 3 6; }

path { fill: none; stroke: #fff; stroke-width: 1.8; stroke-linejoin: round; pointer-events: none; }
.length { fill: var(--faint); }
.pair .length { fill: #fff; font-weight: 700; }
