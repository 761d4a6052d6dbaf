.register { width: min(56rem, 94vw); max-width: none; font: 0.9rem var(--font-sans); }
h2 { margin: 0; font: 1.6rem var(--serif); }

/* The headings wrap, so that the last column stays in sight on a phone on its side. */
.register :global(th), .register :global(th *) { white-space: normal; }

/* This stays in sight, however far the register is scrolled. */
.in-register { position: sticky; z-index: 3; bottom: 0; height: 2rem; width: fit-content; margin-inline: auto; pointer-events: none; }
