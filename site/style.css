@import "stet/look";

@palette { color: #0f6b6b; gray: warm }

:root {
  --font-size: 17px;
  --font-heading: "Iowan Old Style", Charter, Georgia, "Liberation Serif", serif;
  --radius: 10px;
  --paper: light-dark(#f7f3ec, #151413);
}

body { background: var(--paper); line-height: 1.5 }
h1, h2, h3 { font-family: var(--font-heading); letter-spacing: -0.01em }
h1 { margin: 0; font-size: clamp(2rem, 5vw, 2.8rem); line-height: 1.1 }
h2 { font-size: 1.5rem }
h3 { font-size: 1.2rem }

/* Each leaflet has one color, wherever it's named. */
.test-blood { --hue: 15 }
.test-abdomen { --hue: 60 }
.test-pelvis { --hue: 245 }
.test-ct { --hue: 295 }
.test-barium { --hue: 100 }
.test-bone { --hue: 200 }
.test-gastroscopy { --hue: 150 }
.test-colonoscopy { --hue: 40 }
.test-treadmill { --hue: 345 }
.test-eyes { --hue: 270 }

[class*="test-"] {
  --ink: light-dark(oklch(0.43 0.12 var(--hue)), oklch(0.84 0.09 var(--hue)));
  --tint: light-dark(oklch(0.945 0.035 var(--hue)), oklch(0.31 0.05 var(--hue)));
}

.test-none { --ink: var(--foreground); --tint: var(--accent) }

.test-icon {
  display: inline-grid;
  flex: none;
  place-items: center;
  width: 2.6rem;
  height: 2.6rem;
  border-radius: 50%;
  background: var(--tint);
  color: var(--ink);

  & svg { width: 1.35rem; height: 1.35rem }
}

/* The frame. */
.masthead, main, .small-print { width: min(100% - 2rem, 62rem); margin-inline: auto }
.masthead { display: flex; flex-wrap: wrap; align-items: center; justify-content: space-between; gap: 0.75rem; padding-block: 1.25rem }
.masthead .brand { display: flex; align-items: center; gap: 0.5rem; font: 700 1.25rem var(--font-heading); color: var(--primary-text) }
main { display: grid; grid-template-columns: minmax(0, 1fr); gap: 1.25rem; outline: none }
.small-print { padding-block: 2rem 3rem; font-size: 0.85rem; color: var(--muted-foreground) }

.panel {
  display: grid;
  grid-template-columns: minmax(0, 1fr);
  gap: 1rem;
  max-width: none;
  padding: clamp(1rem, 3vw, 1.75rem);
  border: 1px solid var(--border);
  border-radius: 16px;
  background: var(--card);

  & > footer { display: flex; flex-wrap: wrap; align-items: center; justify-content: flex-end; gap: 0.75rem }
}

button.primary, .button.primary { min-height: 2.75rem; padding-inline: 1.25rem; font-size: 1rem }
.panel h2, .panel h3 { margin: 0 }

.masthead nav { display: flex; gap: 0.25rem }

.masthead nav a {
  display: flex;
  align-items: center;
  gap: 0.45rem;
  padding: 0.4rem 0.8rem 0.4rem 0.45rem;
  border-radius: 2rem;
  color: var(--muted-foreground);
  font-size: 0.9rem;
  font-weight: 600;
  text-decoration: none;
  white-space: nowrap;

  &:hover { color: var(--foreground) }
  &[aria-current] { background: var(--card); box-shadow: 0 0 0 1px var(--border); color: var(--foreground) }
  &[aria-current] .step-number { background: var(--primary); color: var(--primary-foreground) }
}

.step-number { display: grid; place-items: center; width: 1.5rem; height: 1.5rem; border-radius: 50%; background: var(--accent); font-size: 0.8rem }
.intro { display: grid; gap: 0.6rem; padding-block: 1rem 0.5rem }
.lead { max-width: 42rem; margin: 0; font-size: 1.1rem; color: var(--muted-foreground) }
.notice { justify-items: start }

@media (width < 23.5rem) {
  .step-number { display: none }
  .masthead .brand + nav a { padding-inline: 0.7rem }
}

@media (width < 30rem) {
  .masthead nav { width: 100%; justify-content: space-between; gap: 0 }
  .masthead nav a { gap: 0.3rem; padding-inline: 0.3rem 0.55rem; font-size: 0.8rem }
}

.verdict { display: flex; align-items: center; gap: 0.4rem; margin: 0; font-weight: 700 }
.overview { display: grid; grid-template-columns: repeat(auto-fit, minmax(min(100%, 24rem), 1fr)); gap: 1.25rem }
.overview .panel { align-content: start }
main > .alert { margin: 0; font-size: 0.95rem }
.alert.gap { margin: 0.15rem 0; padding: 0.5rem 0.75rem; font-size: 0.92rem }

.leaflet-tag {
  display: inline-block;
  margin-inline-end: 0.25rem;
  padding: 0 0.5rem;
  border-radius: 0.35rem;
  background: var(--tint);
  color: var(--ink);
  font-size: 0.8rem;
  font-weight: 600;
}

/* Each topic of restriction has one color too. */
.topic-food { --topic: 55 }
.topic-drink { --topic: 245 }
.topic-toilet { --topic: 305 }
.topic-home { --topic: 120 }
.topic-travel { --topic: 350 }

[class*="topic-"] {
  --ink: light-dark(oklch(0.46 0.12 var(--topic)), oklch(0.82 0.1 var(--topic)));
  --tint: light-dark(oklch(0.93 0.045 var(--topic)), oklch(0.33 0.06 var(--topic)));
}

.example-banner {
  display: flex;
  flex-wrap: wrap;
  align-items: center;
  justify-content: space-between;
  gap: 0.5rem 1rem;
  padding: 0.5rem 0.5rem 0.5rem 1rem;
  border: 1px dashed var(--primary);
  border-radius: var(--radius);
  background: var(--selected);
  font-size: 0.92rem;

  & button { background: var(--card); font-size: inherit }
}

.actions { display: flex; flex-wrap: wrap; gap: 0.6rem; margin-top: 0.3rem }
.actions button, .panel > footer button { min-height: 2.75rem; padding-inline: 1.1rem; white-space: normal }
.actions button:not(.primary) { border: 1px solid var(--border); background: var(--card) }

@media print {
  :root { --font-size: 13px; font-size: 13px }
  body { background: none }
  button, .masthead nav, .actions, .panel > footer, [role="tablist"], .toasts { display: none !important }
  .masthead, main, .small-print { width: auto }
  .masthead, .intro { padding-block: 0 0.5rem }
  .small-print { padding-block: 1rem 0 }
  h1 { font-size: 2rem }
  h2, h3 { break-after: avoid }

  /* Blocks break between sheets more reliably than grids do. */
  main, .panel.day { display: block }
  main > *, .panel.day > * { margin-bottom: 0.8rem !important }
  .panel { padding: 0.8rem 0 0; border-width: 1px 0 0; border-radius: 0; background: none }
  .overview { grid-template-columns: repeat(auto-fit, minmax(16rem, 1fr)); gap: 2rem }
  .leaflet-tag, .test-icon, .alert { print-color-adjust: exact }
}
