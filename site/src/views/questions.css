.questions { display: grid; gap: 1.25rem; max-width: none }
.questions > button { justify-self: end }
.panel.question { grid-template-columns: 2fr 3fr; gap: 1rem 3rem }
.panel.question.optional { border-style: dashed; background: none }
.asking, .answering { display: grid; align-content: start; gap: 0.75rem }
h2 { display: flex; align-items: center; gap: 0.6rem }
h2 :global(svg) { color: var(--primary-text) }
p { margin: 0 }
.pair { display: grid; grid-template-columns: 1fr 1fr; gap: 1rem }
select { width: 100%; min-height: 2.6rem; font-size: 1rem }
fieldset { display: grid; gap: 0.5rem; margin: 0; padding: 0; border: 0 }
legend { margin-bottom: 0.6rem; padding: 0; font-weight: 600 }

.choice { margin: 0; padding: 0.7rem 0.9rem; border: 1px solid var(--border); border-radius: var(--radius); cursor: pointer }
.choice:has(:checked) { border-color: var(--primary); background: var(--selected) }

@media (width < 52rem) {
  .panel.question { grid-template-columns: minmax(0, 1fr) }
}
