.sequence { display: grid; gap: 0.4rem; margin: 0; padding: 0; list-style: none }
li { display: flex; align-items: center; gap: 0.8rem; margin: 0; padding: 0.6rem 0.75rem; border: 1px solid var(--border); border-radius: var(--radius) }
li.moved { border-color: var(--primary); box-shadow: 0 0 0 1px var(--primary) }
li > div { display: grid; flex: 1; line-height: 1.35 }
li > div span { font-size: 0.92rem }
small { font-size: 0.82rem; color: var(--muted-foreground) }
.need { font-weight: 600; color: var(--warning) }
p { margin: 0; font-size: 0.88rem }
.orders :global([role="tabpanel"]) { margin: 0; padding: 0 }
