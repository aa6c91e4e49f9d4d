.carried { display: grid; gap: 0.2rem; margin: 0; padding: 0.6rem 0.9rem; border-radius: var(--radius); background: var(--muted); font-size: 0.9rem; list-style: none }
.carried li { margin: 0 }
.left-out { margin: 0; font-size: 0.95rem }
.day { --names: 5.2rem }

@media (width < 36rem) {
  .day { --names: 3.3rem }
}
