.agreement {
  display: flex;
  flex-flow: row wrap;
  gap: 1rem 2rem;
  align-items: center;
  justify-content: space-between;
  max-width: none;
  border: 1px solid var(--primary);
}

.agreement > p { flex: 1 1 20rem; margin: 0 }
.agreement button { min-width: 8rem; min-height: 2.75rem; font-size: 1rem }
