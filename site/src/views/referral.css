.script { display: grid; gap: 0.8rem; margin: 0; padding: 0 0 0 1.1rem; border-inline-start: 3px solid var(--primary); color: inherit; font: 1.08rem/1.5 var(--font-heading) }
.script p { margin: 0 }
.script strong { font-weight: 700 }
.why { margin: 1rem 0 0 }
.panel.past, .panel.faulty, .panel.assumed { border: 2px solid var(--primary) }
.past p, .faulty p, .assumed p { margin: 0 }
.faulty button { min-height: 2.75rem; padding-inline: 1.1rem }

@media print {
  .panel.assumed { padding: 0.8rem }
  .assumed a { display: none }
}
