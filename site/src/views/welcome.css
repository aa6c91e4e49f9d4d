.welcome { display: grid; grid-template-columns: minmax(0, 1fr) 22rem; align-items: center; gap: 2rem; padding-bottom: 0.5rem }
.examples { display: flex; flex-wrap: wrap; align-items: center; gap: 0.4rem; margin-top: 0.4rem; font-size: 0.88rem }
.examples span { flex-basis: 100% }
.examples button { border: 1px solid var(--border); border-radius: 2rem; background: var(--card); color: var(--primary-text); font-size: inherit; font-weight: 600 }
.examples button:hover { border-color: var(--primary) }
.pile { display: flex; justify-content: center }

.paper {
  display: grid;
  flex: none;
  align-content: start;
  gap: 0.4rem;
  width: 7.2rem;
  height: 12.5rem;
  margin-inline: -0.1rem;
  padding: 0.7rem;
  border-top: 6px solid var(--ink);
  border-radius: 4px;
  background: var(--card);
  box-shadow: 0 0 0 1px var(--border), 0 8px 20px -8px rgb(0 0 0 / 0.3);
}

.paper::after { content: ""; height: 22px; background: repeating-linear-gradient(var(--accent) 0 3px, transparent 3px 9px) }
.paper:first-child { rotate: -7deg; translate: 0 0.7rem }
.paper:last-child { rotate: 7deg; translate: 0 0.7rem }
.paper small { min-height: 2.4em; font-size: 0.7rem; font-weight: 600; line-height: 1.2; color: var(--ink) }
.paper strong { font: 700 0.98rem/1.15 var(--font-heading) }

@media (width < 56rem) {
  .welcome { grid-template-columns: minmax(0, 1fr) }
  .pile { display: none }
}
