.buttons { display: flex; flex-wrap: wrap; gap: 0.3rem; }
button { flex: auto; padding-inline: 0.2rem; white-space: nowrap; }

/* The height is fixed, so that the buttons don't move as the words change. */
.findings { flex: none; height: 11em; display: flex; flex-direction: column; gap: 0.4em; }
p { margin: 0; }
.point { font: 0.8em / 1.3 var(--font-sans); }
.verdict { color: var(--clay); font-style: italic; }

/* The smallest phones have room for all this only if it's set close. */
@media (max-height: 22rem), (max-aspect-ratio: 1/1) and (max-height: 46rem) {
  button { font-size: 0.75rem; }
  .findings { --row-padding: 0.2em; height: 9.5em; gap: 0.25em; }
  .verdict { font-size: 0.85em; }
}
