.columns { align-items: stretch }
.step { display: grid; gap: 0.5rem; align-content: start; padding: 1.75rem; color: inherit; text-decoration: none }
.step:hover { border-color: var(--ring) }
.step > :global(svg) { width: 2rem; height: 2rem; color: var(--primary-text) }
h2, p { margin: 0 }
