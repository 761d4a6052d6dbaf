.stage {
  position: fixed;
  z-index: 1;
  inset: 0 0 0 var(--column);
  container-type: size;
  display: grid;
  place-items: center;
  overflow: clip;
  background: var(--table);
  user-select: none;

  /* A high-contrast theme would change the ground, but not what's drawn on it. */
  forced-color-adjust: none;
}

/* This keeps the shape of the viewBox, so that a pointer's position is easy to convert. */
.frame { position: relative; width: min(100cqw, 100cqh / 0.9); -webkit-tap-highlight-color: transparent; }
svg { display: block; width: 100%; overflow: visible; font: max(17px, var(--least-font)) var(--font-sans); }

.on-stage { position: absolute; top: 0.75rem; left: 0.75rem; pointer-events: none; forced-color-adjust: auto; }

stop { stop-color: var(--table); }
.outlined { stroke: var(--table); stroke-linejoin: round; paint-order: stroke; pointer-events: none; }
.name { stroke-width: 0.25em; fill: currentColor; font-weight: 700; text-anchor: middle; }

@media (max-aspect-ratio: 1/1) {
  .stage { inset: var(--bar) 0 auto; height: calc(var(--stage-bottom) - var(--bar)); }
  svg { font-size: 27px; }
}
