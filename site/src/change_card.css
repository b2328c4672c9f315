.change { --gap: 0.75rem }
.reach { margin: 0; color: var(--primary-text); font-weight: 500 }
blockquote { margin: 0; padding-inline-start: 0.75rem; border-inline-start: 2px solid var(--border) }
[aria-pressed=true] { background: var(--primary); color: var(--primary-foreground) }

/* This is the comparison's count of changed paragraphs, which says nothing about one provision. */
.change :global(.redline > :first-child) { display: none }
