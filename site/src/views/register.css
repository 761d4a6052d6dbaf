.register { width: min(56rem, 94vw); max-width: none; font: 0.9rem var(--font-sans); }
h2 { margin: 0; font: 1.6rem var(--serif); }
