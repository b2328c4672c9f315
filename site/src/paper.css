.paper { display: grid; gap: 2.5rem; align-items: start }
.sheet { display: grid; gap: 1.5rem }
h2, h3 { font-family: var(--font-serif) }
h2 { padding-block-start: 1.5rem; border-block-start: 1px solid var(--border); font-size: 1.4rem }
h3 { margin-block: 0 0.25rem; font-size: 1.15rem }
[id] { scroll-margin-top: 5rem }

nav { display: none }
nav a { color: var(--foreground); text-decoration: none }
nav a:hover { text-decoration: underline }

@media screen and (min-width: 60rem) {
  .paper { grid-template-columns: minmax(0, 50rem) minmax(12rem, 1fr) }
  nav { position: sticky; top: 5rem; display: grid; gap: 0.6rem; max-height: 75dvh; overflow-y: auto }
}
