@import "stet/look";

/* Delft blue on warm paper. The build works out the other colors, for light and dark. */
@palette { color: #1f4b99; gray: warm }

:root {
  --font-letter: Charter, "Iowan Old Style", Georgia, "Liberation Serif", serif;
  --font-heading: var(--font-letter);
  --font-size: 1rem;
  --radius: 6px;
  --tint: color-mix(in oklab, var(--primary) 7%, var(--card));
}

h1 { font-size: 2rem }
h2 { font-size: 1.45rem }
h3 { font-size: 1.2rem }
h1, h2, h3, p { overflow-wrap: anywhere }

.form-page { width: 100%; max-width: 40rem; margin-inline: auto }
.with-icon, .account-link { display: inline-flex; align-items: center; gap: .45rem }
.account-link { color: inherit; text-decoration: none }
.excerpt { display: -webkit-box; -webkit-box-orient: vertical; -webkit-line-clamp: 3; overflow: hidden }

/* Signing in */
.sign-in { width: 100%; max-width: 24rem; margin-inline: auto }
.signed-out { visibility: hidden }
.sign-in-again { width: 26rem; border: 0; background: none; box-shadow: none }
.sign-in-again[open] { display: grid; gap: 1rem }
.sign-in-again > .row { order: -1 }
.sign-in-again::backdrop { background: var(--background) }
fieldset[name=code] { display: contents }

/* Text that people have written */
.prose { max-width: 46rem; line-height: 1.6; white-space: pre-line }
