h2 { font-family: var(--font-serif); font-size: 1.3rem }
.reason { display: flex; gap: 0.5rem; color: var(--primary-text) }
.reason :global(svg) { flex: none; margin-block-start: 0.15rem }
.reason p { max-width: none; margin: 0; overflow-wrap: anywhere }
.why { font-size: 0.95rem; font-weight: 500 }
