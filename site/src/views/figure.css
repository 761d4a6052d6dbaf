circle { fill: currentColor; }
path { fill: none; stroke: currentColor; stroke-linecap: round; stroke-linejoin: round; }
