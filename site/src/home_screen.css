.missed { display: grid; gap: 0.5rem; margin-block: 0.75rem 1.75rem; padding: 0 }
.missed li { display: flex; gap: 0.75rem; align-items: baseline }
.missed .badge { flex: none }

.settled { place-items: center; width: 100%; max-width: 34rem; margin: 8vh auto 0; padding: 3rem 2rem; text-align: center }
.settled :global(svg) { width: 3rem; height: 3rem; color: light-dark(#2f8549, #8fd6a4) }
