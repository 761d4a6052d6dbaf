@import "stet/look";

@palette { color: #d98b54; gray: warm }

:root {
  --serif: "Iowan Old Style", "Palatino Linotype", Palatino, Georgia, "Liberation Serif", serif;
  --night: #121110;
  --table: #1f1e1c;
  --chalk: #ece7dd;
  --faint: #a9a398;
  --rule: #383531;
  --clay: #e2a068;
  --radius: 3px;
  --column: clamp(19rem, 31vw, 30rem);
  --margin: clamp(2.2rem, 3.6vw, 3.6rem);
  --bar: 3.5rem;
  overflow-anchor: none;
}

main {
  width: var(--column);
  background: var(--night);
  color: var(--chalk);
  font: clamp(0.9rem, min(1.5vw, 2.6vh), 1.35rem) / 1.45 var(--serif);
}

main > header {
  position: fixed;
  z-index: 2;
  top: 0;
  width: var(--column);
  height: var(--bar);
  display: flex;
  align-items: center;
  justify-content: space-between;
  padding: 0 var(--margin);
  background: var(--night);
}

button { font-family: var(--font-sans); }

.label {
  color: var(--faint);
  font: 0.72rem var(--font-sans);
  letter-spacing: 0.14em;
  text-transform: uppercase;
}

/* This tells the reader that a link or a move couldn't be used. */
.caution {
  padding: 0.3em 0.7em;
  border-radius: var(--radius);
  background: var(--clay);
  color: var(--night);
  font: 0.9rem var(--font-sans);
}

/* A tooltip covers other shards, pins and gaps, which can still be pointed at, clicked and dragged. */
.no-pointer, .no-pointer * { pointer-events: none; }

/* These have to show both on white card and in the dark. */
.jug-a { color: #3f8fe0; }
.jug-b { color: #e2506a; }
.jug-c { color: #22a47f; }

/* A phone on its side has more width to spare than height. */
@media (max-height: 30rem) {
  :root { --column: 46vw; --bar: 2.5rem; }
}

/* In a tall window, the stage is above the captions, and gives way if they'd be cut off. */
@media (max-aspect-ratio: 1/1) {
  :root {
    --column: 100%;
    --margin: 5.5vw;
    --bar: 2.8rem;
    --stage-bottom: calc(var(--bar) + min(105vw, 50svh, max(100svh - 21rem, 35svh)));
  }

  main { font-size: clamp(0.9rem, 2vh, 1.35rem); line-height: 1.35; }
}

:root:has(:modal) { overflow: hidden; }
