ul { margin: 0; padding: 0; list-style: none; border-top: 1px solid var(--rule); }
li { padding: var(--row-padding, 0.45em) 0; border-bottom: 1px solid var(--rule); font: 0.8em var(--font-sans); }
b { display: inline-block; width: 3.4em; }
