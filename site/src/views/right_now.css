.panel.right-now { gap: 0.7rem; border: 2px solid var(--primary) }
ul { display: grid; gap: 0.4rem; margin: 0; padding: 0; list-style: none }
li { display: flex; align-items: baseline; gap: 0.6rem; margin: 0 }
li > :global(svg) { flex: none; translate: 0 0.15em; color: var(--ink, var(--primary-text)) }
p { margin: 0 }

/* A sheet of paper is read at other times than the one that it was printed at. */
@media print { .panel.right-now { display: none } }
