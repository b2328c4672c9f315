textarea { min-height: 8rem; font-family: var(--font-serif); font-size: 1.05rem }
.preview { padding: 0.75rem 1rem; border-radius: var(--radius); background: var(--muted) }
