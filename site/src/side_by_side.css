.pair {
  display: grid;
  grid-template-columns: repeat(auto-fit, minmax(min(17rem, 100%), 1fr));
  overflow: hidden;
  border: 1px solid var(--border);
  border-radius: var(--radius);
}

.pair > div { display: grid; gap: 0.375rem; align-content: start; padding: 0.875rem 1rem }
.accepted { background: var(--background) }
.clause { display: block }
del { background: light-dark(#fbe3e0, #55241f); text-decoration-color: light-dark(#b4483c, #f0a198) }
ins { background: light-dark(#d9f2df, #1b4428); text-decoration-color: light-dark(#2f8549, #8fd6a4) }
