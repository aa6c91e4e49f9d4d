.leaflet-button { font-size: 0.85rem }
.leaflet { display: grid; gap: 0.5rem; outline: none }
.leaflet header { display: flex; align-items: center; gap: 0.9rem }
.leaflet h3 { margin-top: 0.75rem; color: var(--ink) }
.leaflet ul { display: grid; gap: 0.35rem; margin: 0; padding-inline-start: 1.2rem }
.leaflet li { margin: 0 }
.leaflet strong { font-weight: 600 }
.copies { display: none }

@media print {
  .copies { display: block; border-top: 1px solid var(--border) }
  .copies > h2 { margin-top: 0.8rem }
  .copies .leaflet { margin-top: 1.2rem; break-inside: avoid }
}
