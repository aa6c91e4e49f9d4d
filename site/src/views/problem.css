.problem { --names: 9.5rem; break-inside: avoid }
.sides { display: grid; grid-template-columns: repeat(auto-fit, minmax(min(100%, 18rem), 1fr)); gap: 1rem 2rem }
.side { display: grid; align-content: start; justify-items: start; gap: 0.35rem; font-size: 0.95rem }
.side p { margin: 0 }

@media (width < 36rem) {
  .problem { --names: 5.5rem }
}
