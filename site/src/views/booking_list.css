.bookings { display: grid; gap: 0.9rem; margin: 0; padding: 0; list-style: none }
li { display: flex; align-items: center; gap: 0.8rem; margin: 0 }
li > div:first-of-type { display: grid; flex: 1; line-height: 1.35 }
.when { font-size: 0.9rem; color: var(--muted-foreground) }
.choices { display: grid; flex: none; justify-items: center; gap: 0.3rem }
.choices > button { font-size: 0.85rem }

@media screen and (width < 30rem) {
  li { flex-wrap: wrap; row-gap: 0.4rem }
  .choices { display: flex; flex-basis: 100%; align-items: center; gap: 1rem; padding-inline-start: 3.4rem }
}
