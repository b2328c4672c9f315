@import "stet/look";

/* Blue-black ink on warm paper. The terms themselves are set in a serif, and the app round them isn't. */
@palette { color: #27467d; gray: warm }

:root {
  --font-serif: Charter, "Bitstream Charter", "Iowan Old Style", "Sitka Text", Cambria, Georgia, serif;
  --font-heading: var(--font-serif);
}

.legal { margin: 0; font-family: var(--font-serif); font-size: 1.075rem; line-height: 1.6; white-space: pre-line; overflow-wrap: anywhere }
.term, .reference { color: var(--primary-text); cursor: help }
.term { text-decoration: underline dotted; text-underline-offset: 0.2em }
.eyebrow { color: var(--muted-foreground); font-size: 0.75rem; font-weight: 600; letter-spacing: 0.05em; text-transform: uppercase }
.short-form { max-width: 28rem }

.sign-in { width: 100%; max-width: 24rem; margin-inline: auto }
.signed-out { visibility: hidden }
.sign-in-again { width: 26rem; border: 0; background: none; box-shadow: none }
.sign-in-again[open] { display: grid; gap: 1rem }
.sign-in-again > .row { order: -1 }
.sign-in-again::backdrop { background: var(--background) }
fieldset[name=code] { display: contents }
