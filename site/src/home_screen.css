.missed { display: grid; gap: 0.5rem; margin-block: 0.75rem 1.75rem; padding: 0 }
.missed li { display: flex; gap: 0.75rem; align-items: baseline }
.missed .badge { flex: none }

.agreement {
  display: flex;
  flex-flow: row wrap;
  gap: 1rem 2rem;
  align-items: center;
  justify-content: space-between;
  max-width: none;
  border: 1px solid var(--primary);
}

.agreement > p { flex: 1 1 20rem; margin: 0 }
.agreement button { min-width: 8rem; min-height: 2.75rem; font-size: 1rem }

.settled { place-items: center; width: 100%; max-width: 34rem; margin: 8vh auto 0; padding: 3rem 2rem; text-align: center }
.settled :global(svg) { width: 3rem; height: 3rem; color: light-dark(#2f8549, #8fd6a4) }
