@import "stet/look";

/* Blue-black ink on warm paper. The terms themselves are set in a serif, and the app round them isn't. */
@palette { color: #27467d; gray: warm }

:root {
  --font-serif: Charter, "Bitstream Charter", "Iowan Old Style", "Sitka Text", Cambria, Georgia, serif;
  --font-heading: var(--font-serif);
}

.legal { margin: 0; font-family: var(--font-serif); font-size: 1.075rem; line-height: 1.6; white-space: pre-line; overflow-wrap: anywhere }
.term, .reference { color: var(--primary-text); cursor: help }
.term { text-decoration: underline dotted; text-underline-offset: 0.2em }
.tip { white-space: pre-line }
.redline { font-family: var(--font-serif); font-size: 1.075rem }
.fingerprint { overflow-wrap: anywhere }
.sheet { max-width: 50rem; padding: clamp(1.25rem, 4vw, 3rem) }
.eyebrow { margin: 0; color: var(--muted-foreground); font-size: 0.75rem; font-weight: 600; letter-spacing: 0.05em; text-transform: uppercase }
.stats { margin-block-end: 2rem }
.short-form { max-width: 28rem }

.with-aside { display: grid; gap: 2rem; align-items: start }
@media (min-width: 60rem) { .with-aside { grid-template-columns: minmax(0, 1fr) 22rem } }

.letters, .new-deadlines { max-width: 46rem }
.timeline { max-width: 46rem; margin-block-start: 2rem; padding-inline-start: 0.375rem; list-style: none }
.timeline > li { --gap: 0.5rem; position: relative; padding: 0 0 2rem 1.5rem; border-left: 2px solid var(--border) }
.timeline > li:last-child { border-color: transparent }
.timeline > li::before {
  content: "";
  position: absolute;
  top: 0.3rem;
  left: -7px;
  width: 12px;
  height: 12px;
  border-radius: 50%;
  background: var(--primary);
  box-shadow: 0 0 0 5px var(--background);
}

.sign-in { width: 100%; max-width: 24rem; margin-inline: auto }
.signed-out { visibility: hidden }
.sign-in-again { width: 26rem; border: 0; background: none; box-shadow: none }
.sign-in-again[open] { display: grid; gap: 1rem }
.sign-in-again > .row { order: -1 }
.sign-in-again::backdrop { background: var(--background) }
fieldset[name=code] { display: contents }
