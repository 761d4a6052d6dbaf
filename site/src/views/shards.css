.outside .clay { fill: url(#outer-clay); }
.inside .clay { fill: url(#inner-clay); }
.paint { fill: #6b2615; fill-opacity: 0.78; }
.crack { fill: none; stroke: #2e170e; stroke-opacity: 0.8; stroke-width: 1.5; stroke-linejoin: round; }
.shard:hover .crack { stroke: #fff; stroke-opacity: 1; stroke-width: 4; }
.handle { fill: none; stroke-linecap: round; stroke-linejoin: round; pointer-events: none; }
