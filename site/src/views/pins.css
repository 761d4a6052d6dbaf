path, circle { pointer-events: none; }
.stems { stroke: #77736d; stroke-width: 0.8; }
.pin { fill: #33302d; }
.pin.placed { fill: currentColor; }
.threads { stroke: currentColor; stroke-width: 1; stroke-opacity: 0.7; }
