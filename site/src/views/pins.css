path, circle { pointer-events: none; }
.stems { stroke: #77736d; stroke-width: 0.8; }
.pin { fill: #33302d; }
.pin.placed { fill: currentColor; }
.pin.left-out { fill: #292826; stroke: currentColor; stroke-width: 1.2px; vector-effect: non-scaling-stroke; }
.threads, .faint-threads { stroke: currentColor; stroke-width: 1; stroke-opacity: 0.7; }
.faint-threads { stroke-opacity: 0.22; }
.catchment { fill: none; pointer-events: fill; cursor: pointer; }
