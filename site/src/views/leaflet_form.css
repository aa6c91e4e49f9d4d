.leaflet-form { width: 38rem; padding: 0; scroll-padding-block: 3rem 8rem }
.fields { display: grid; grid-template-columns: minmax(0, 1fr); gap: 0.9rem; padding: 1rem 1rem 0 }
footer { position: sticky; bottom: 0; display: flex; flex-wrap: wrap; justify-content: flex-end; column-gap: 0.5rem; margin: 0 -1rem; padding: 0.6rem 1rem; border-top: 1px solid var(--border); background: var(--card) }
header { display: flex; align-items: center; gap: 0.9rem; outline: none }
h2, p { margin: 0 }
.muted { font-size: 0.9rem }
input, select, button { min-height: 2.75rem; font-size: 1rem }
input, select { width: 100%; min-width: 0 }

.lines { display: grid; gap: 0.9rem; outline: none }
.lines:empty { display: none }
.line { display: grid; gap: 0.75rem; min-width: 0; margin: 0; padding: 0.5rem 0.9rem 0.9rem; border: 1px solid var(--border); border-radius: 12px }
.line legend { margin: 0; padding-inline: 0.35rem; font-weight: 700; color: var(--ink) }
.line > button { justify-self: end; margin-block: -0.4rem }
.clock { padding: 0.4rem 0.6rem; border-radius: 0.4rem; background: var(--tint); color: var(--ink); font-size: 0.9rem }

.time { display: grid; grid-template-columns: repeat(3, minmax(0, 1fr)) 13.5rem; align-items: start; gap: 0.25rem 0.5rem }
.time > strong, .time > p { grid-column: 1 / -1; font-size: 0.9rem }
.time label { gap: 0; font-size: 0.8rem; font-weight: 400; color: var(--muted-foreground) }
.time input { color: var(--foreground) }
span.direction { grid-column: span 2; padding-block: 0.6rem }
.line:not(.visit) span.direction { grid-column: auto }
.amount { max-width: 12rem; font-size: 0.9rem; font-weight: 700 }
.amount select { font-weight: 400 }

.adding { display: grid; grid-template-columns: minmax(0, 1fr) auto; align-items: end; gap: 0.5rem }
.adding p { grid-column: 1 / -1 }

.gaps { width: 100% }
.gaps .alert { display: grid; gap: 0.2rem; max-height: 25dvh; margin: 0 0 0.6rem; padding: 0.5rem 0.75rem; overflow-y: auto; font-size: 0.9rem }
.gap { font-weight: 700 }
.leaflet-form:has(.gap) { scroll-padding-bottom: calc(8rem + 25dvh) }

@media (width < 40rem) {
  .leaflet-form { width: 100%; max-width: none; height: 100dvh; max-height: none; margin: 0; border-radius: 0 }
  footer .primary { flex: 1 }
  .time { grid-template-columns: repeat(3, minmax(0, 1fr)) }
  .time .direction, .line:not(.visit) span.direction { grid-column: 1 / -1; padding-block: 0 }
  .adding { grid-template-columns: minmax(0, 1fr) }
}
