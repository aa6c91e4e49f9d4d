.timeline { margin: 0; padding: 0; list-style: none }
.timeline:empty { display: none }
.moment { display: grid; grid-template-columns: 5.2rem minmax(0, 1fr); gap: 0.9rem; margin: 0 }
time { padding-top: 0.25rem; font-weight: 700; font-variant-numeric: tabular-nums; text-align: end }
p { margin: 0 }

.event { position: relative; display: grid; gap: 0.2rem; padding: 0.25rem 0 1.1rem 2.9rem; break-inside: avoid }

/* The thread that joins one marker to the next. */
.event::before { content: ""; position: absolute; inset: 0 auto 0 1rem; border-left: 2px solid var(--border); translate: -1px }
.moment:last-child .event:last-child { padding-bottom: 0 }
.moment:last-child .event:last-child::before { display: none }

.marker {
  position: absolute;
  top: 0;
  left: 0;
  display: grid;
  place-items: center;
  width: 2rem;
  height: 2rem;
  border-radius: 50%;
  background: var(--tint);
  color: var(--ink);
}

.task { --tint: var(--primary); --ink: var(--primary-foreground) }
.all-clear { --tint: var(--success-soft); --ink: var(--success) }
.journey { --tint: var(--secondary); --ink: var(--muted-foreground) }
.visit .marker { background: var(--ink); color: var(--card) }
.visit .headline strong { font: 700 1.25rem/1.2 var(--font-heading); color: var(--ink) }

.wording { font-size: 0.92rem }
.source { font-size: 0.85rem; color: var(--muted-foreground) }
.note { display: flex; align-items: baseline; gap: 0.4rem; font-size: 0.88rem; font-weight: 600; color: var(--warning) }
.note :global(svg) { flex: none; translate: 0 0.15em }

@media (width < 36rem) {
  .moment { grid-template-columns: minmax(0, 1fr); gap: 0.3rem }
  time { padding: 0; text-align: start }
  .event { padding-left: 2.6rem }
}

@media print {
  .moment { break-inside: avoid }
  .event { padding-right: 2rem; padding-bottom: 0.6rem }
  .marker { print-color-adjust: exact }

  /* A box to tick off. */
  .task::after, .visit::after { content: ""; position: absolute; top: 0.35rem; right: 2px; width: 1.2rem; height: 1.2rem; border: 1.5px solid var(--foreground); border-radius: 3px }
}
