.chart { --stripes: repeating-linear-gradient(135deg, var(--accent) 0 3px, transparent 3px 7px); position: relative; display: grid; gap: 3px; font-size: 0.78rem; break-inside: avoid; print-color-adjust: exact }
.lane { display: grid; grid-template-columns: var(--names) minmax(0, 1fr); align-items: center; gap: 0.9rem }
.lane-name { color: var(--muted-foreground); line-height: 1.15; text-align: end }
.track { position: relative; height: 1.9rem; overflow: hidden; border-radius: 6px; background: var(--muted) }
.axis { position: relative; height: 1.4rem; margin-left: calc(var(--names) + 0.9rem); color: var(--muted-foreground) }
.axis span { position: absolute; padding-top: 5px; translate: -50%; white-space: nowrap }
.axis span::before { content: ""; position: absolute; top: -2px; left: 50%; height: 6px; border-left: 1px solid var(--input) }
.key { position: absolute; bottom: 0; left: calc(var(--names) + 0.9rem); display: flex; align-items: center; gap: 0.3rem; margin: 0; color: var(--muted-foreground) }
.key::before { content: ""; width: 1.1rem; height: 0.8rem; border: 1px solid var(--accent); border-radius: 3px; background: var(--stripes) }

.bar {
  position: absolute;
  inset-block: 2px;
  display: flex;
  align-items: center;
  justify-content: center;
  gap: 0.3rem;
  min-width: 3px;
  overflow: hidden;
  container-type: inline-size;
  border-radius: 5px;
  background: var(--tint);
  box-shadow: inset 0 0 0 1px color-mix(in oklab, var(--ink) 35%, transparent);
  color: var(--ink);
  font-weight: 600;
  white-space: nowrap;
}

.bar :global(svg) { flex: none; width: 0.9rem; height: 0.9rem }
.bar span { overflow: hidden; text-overflow: ellipsis }
.bar.task { --ink: var(--primary-text) }
.bar.solid, .bar.topic-food.strictness-2, .bar.strictness-4 { background: var(--ink); color: var(--card) }

.bar.night {
  inset-block: 0;
  border-radius: 0;
  background: var(--stripes);
  box-shadow: none;
}

.bar.trouble { inset-block: 0; background: color-mix(in oklab, var(--destructive) 22%, transparent); box-shadow: inset 0 0 0 2px var(--destructive); pointer-events: none }

@container (width < 7rem) { .bar span { display: none } }
@container (width < 0.95rem) { .bar :global(svg) { display: none } }

@media (width < 36rem) {
  .chart { font-size: 0.72rem }
  .axis:has(span:nth-child(6)) span:nth-child(even) { display: none }
  .key { position: static; justify-content: end }
}
