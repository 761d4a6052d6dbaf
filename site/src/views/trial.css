.slot circle { fill: none; stroke: var(--faint); stroke-opacity: 0.5; stroke-dasharray: 3 6; }
.slot text { stroke-width: 0.25em; fill: var(--faint); text-anchor: middle; }
.in-hand circle { stroke: var(--clay); stroke-opacity: 1; }
.in-hand text { fill: var(--clay); }

#in-hand { fill: none; stroke: #fff; stroke-width: 3.5; stroke-linejoin: round; }

.grip {
  position: absolute;
  width: 14%;
  aspect-ratio: 1;
  translate: -50% -50%;
  border-radius: 50%;
  cursor: grab;
  touch-action: none;
}

.grip:active { cursor: grabbing; }

.controls { display: grid; grid-template-columns: auto 1fr; align-items: center; gap: 0.4rem 0.7rem; }
[role="group"] { display: grid; grid-template-columns: repeat(3, 1fr); gap: 0.4rem; }
button { padding-inline: 0.2rem; white-space: nowrap; }
[aria-pressed="true"] { background: var(--clay); color: var(--night); }

/* Room is kept for the outcome, so that the buttons don't move when it comes. */
#outcome { min-height: 3em; margin: 0; color: var(--clay); font-style: italic; }

/* A button that's tabbed to has to stop below the picture. */
@media (max-aspect-ratio: 1/1) {
  button { scroll-margin-top: var(--stage-bottom); }
}
