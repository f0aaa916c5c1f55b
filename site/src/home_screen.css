a.side { display: grid; gap: 0.5rem; padding: 2rem; color: inherit; text-decoration: none }
a.side:hover { border-color: var(--primary) }
a.side :global(svg) { inline-size: 2.5rem; block-size: 2.5rem; color: var(--primary-text) }
a.side :is(h2, p) { margin: 0 }
a.side h2 { font-size: 1.5rem }
a.side p { color: var(--muted-foreground) }
