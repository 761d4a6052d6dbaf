.outside .clay { fill: url(#outer-clay); }
.inside .clay { fill: url(#inner-clay); }
.paint { fill: #6b2615; fill-opacity: 0.78; }
.crack { fill: none; stroke: #f9e2c4; stroke-opacity: 0.75; stroke-width: 1.3; stroke-linejoin: round; }
.inside .crack { stroke-opacity: 0.25; }
.shard:hover .crack { stroke: #fff; stroke-opacity: 1; stroke-width: 4; }
.handle { fill: none; stroke-linecap: round; stroke-linejoin: round; pointer-events: none; }
