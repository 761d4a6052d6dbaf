/* The height is fixed, so that the buttons don't move as the words change. */
.findings { flex: none; height: 13em; display: flex; flex-direction: column; gap: 0.5em; }
p { margin: 0; }
.verdict { color: var(--clay); font-style: italic; }
