/* A caption sticks for the first 60vh of its 160vh, which is the `hold` in timeline.stet. The page
   opens near the end of the first hold, so that the first scroll moves something. */
#story { margin-top: -58vh; }
section { height: 160vh; scroll-margin-top: -30vh; }

.caption {
  position: sticky;
  top: 0;
  height: 100vh;
  display: flex;
  flex-direction: column;
  justify-content: center;
  gap: 0.9em;
  padding: 3rem var(--margin) 1rem;
}

h1, h2, p { margin: 0; }
h1, h2 { font-family: var(--serif); font-weight: 400; line-height: 1.05; outline: none; }
h1 { font-size: 2.9em; }
h2 { font-size: 1.8em; }
.remark { color: var(--faint); font-style: italic; }
.cue { margin-top: 1.5em; color: var(--clay); }

nav {
  position: fixed;
  z-index: 3;
  top: 50%;
  left: 0;
  translate: 0 -50%;
  max-height: 100%;
  display: flex;
  flex-direction: column;
}

nav button { display: flex; align-items: center; width: 28px; height: 24px; min-height: 0; cursor: pointer; }
nav button::before { content: ""; width: 10px; height: 2px; background: #66615a; }
nav button:hover::before, nav [aria-current]::before { width: 22px; background: var(--clay); }

@media (max-height: 30rem) {
  .caption { gap: 0.5em; padding-bottom: 0.5rem; }
  h1 { font-size: 1.7em; }
  h2 { font-size: 1.45em; }
  .cue { margin-top: 0.4em; }
}

@media (max-height: 22rem) {
  #chapter-appendix .caption { gap: 0.25em; padding-top: var(--bar); }
  .caption:has(.missing) { justify-content: start; }
}

@media (max-aspect-ratio: 1/1) {
  .caption {
    top: var(--stage-bottom);
    height: calc(100vh - var(--stage-bottom));
    justify-content: start;
    gap: 0.6em;
    padding-top: 2rem;
  }

  h1 { font-size: 1.9em; }
  h2 { font-size: 1.45em; }
  .cue { margin-top: 0.4em; }

  nav { top: var(--stage-bottom); right: 0; translate: none; flex-direction: row; gap: 3px; }
  nav button { flex: 1; width: auto; align-items: start; }
  nav button::before, nav button:hover::before, nav [aria-current]::before { width: 100%; }
}
