footer {
  min-height: 100vh;
  display: flex;
  flex-direction: column;
  justify-content: center;
  gap: 1em;
  padding: 4rem var(--margin) 2rem;
  font-size: 0.9em;
}

p { margin: 0; }
form { display: grid; grid-template-columns: 1fr auto; align-items: end; gap: 0.6rem; font: 0.9rem var(--font-sans); }

@media (max-aspect-ratio: 1/1) {
  footer { min-height: 0; padding-top: 2rem; }
}
