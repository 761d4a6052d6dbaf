.track { fill: none; stroke: currentColor; stroke-width: 3; stroke-dasharray: 7 6; }
#meeting, #story-meeting { fill: none; stroke: #d9772b; stroke-width: 3; }
#story-meeting { opacity: 0.45; }
.stretch { fill: none; stroke: #33302d; stroke-width: 1.4; stroke-dasharray: 4 6; }

.floors { fill: #292826; }
.walls { fill: #625e58; }
.sealed-walls { fill: var(--chalk); }
#sealed-room { fill: #000; }
#occupant { color: #b9b4aa; }
