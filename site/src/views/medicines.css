.panel.medicines { gap: 0.6rem; font-size: 0.92rem }
h2 { display: flex; align-items: center; gap: 0.5rem }
h2 :global(svg) { color: var(--primary-text) }
p, li { margin: 0 }
ul { display: grid; gap: 0.35rem; margin: 0; padding-inline-start: 1.1rem }
