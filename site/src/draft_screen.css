.workspace { display: grid; gap: 2rem 3rem; align-items: start }
@media (min-width: 60rem) { .workspace { grid-template-columns: 3fr 2fr } }

.entry { display: grid; flex: 1; gap: 0.25rem; min-width: 0 }
.entry > .row { --gap: 0.375rem }
.definitions .entry { padding-block-start: 0.75rem; border-block-start: 1px solid var(--border) }
.clauses .entry { padding-block: 0.25rem 0.5rem }
