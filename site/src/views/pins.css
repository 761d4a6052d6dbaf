path, circle { pointer-events: none; }
.stems { stroke: #77736d; stroke-width: 0.8; }
.pin { fill: #33302d; }
