.tiles { display: grid; grid-template-columns: repeat(5, 1fr); gap: 0.75rem }

.tile {
  position: relative;
  display: flex;
  flex-direction: column;
  align-items: flex-start;
  gap: 0.6rem;
  padding: 0.9rem;
  border: 1px solid var(--border);
  border-radius: 12px;
  font-weight: 600;
  line-height: 1.25;
  cursor: pointer;
  transition: background-color 0.15s, border-color 0.15s;
}

.tile input { position: absolute; top: 0.75rem; right: 0.75rem; margin: 0 }
.tile:hover { border-color: var(--ink) }
.tile:has(:checked) { border-color: var(--ink); box-shadow: 0 0 0 1px var(--ink); background: var(--tint) }
.tile:has(:checked) :global(.test-icon) { background: var(--card) }

.entries { margin: 0 0 -1rem; padding: 0; list-style: none }

.entry {
  display: grid;
  grid-template-columns: auto 1fr 13rem 10rem;
  align-items: center;
  gap: 0.25rem 1rem;
  margin: 0;
  padding-block: 0.9rem;
  border-top: 1px solid var(--border);
}

.entry label { font-size: 0.85rem }
.entry input { width: 100%; min-width: 0; min-height: 2.6rem; font-size: 1rem }
.entry-name { display: flex; flex-wrap: wrap; align-items: center; gap: 0 0.6rem }
.leaflet-links { display: flex; flex-wrap: wrap; gap: 0 1.1rem; width: 100% }
.leaflet-links > :global(button) { min-height: 2.25rem; font-size: 0.85rem }
.entry-note { grid-column: 3 / -1; margin: 0; font-size: 0.85rem }
.entry-note:not(.danger) { color: var(--muted-foreground) }

@media (width < 52rem) {
  .tiles { grid-template-columns: 1fr 1fr }
  .entry { grid-template-columns: auto 1fr 8.5rem; gap: 0.5rem 0.75rem }
  .entry-name { grid-column: 2 / -1 }
  .entry label:first-of-type { grid-column: 1 / 3 }
  .entry-note { grid-column: 1 / -1 }
}
