@import "stet/look";

/* Delft blue on warm paper. The build works out the other colors, for light and dark. */
@palette { color: #1f4b99; gray: warm }

:root {
  --font-letter: Charter, "Iowan Old Style", Georgia, "Liberation Serif", serif;
  --font-heading: var(--font-letter);
  --font-size: 1rem;
  --radius: 6px;
  --tint: color-mix(in oklab, var(--primary-text) 9%, var(--card));
}

h1 { font-size: 2rem }
h2 { font-family: var(--font-heading); font-size: 1.55rem }
h3 { font-family: var(--font-heading); font-size: 1.3rem }
h1, h2, h3, p { overflow-wrap: anywhere }

/* These space what's in them with gaps, so text needs no margins of its own. */
:where(.card, .paper, .desk-progress) > *, .words, .prose { margin-block: 0 }

.form-page { width: 100%; max-width: 40rem; margin-inline: auto }
.with-icon, .account-link { display: inline-flex; align-items: center; gap: .45rem }
.account-link { color: inherit; text-decoration: none }
.excerpt { display: -webkit-box; -webkit-box-orient: vertical; -webkit-line-clamp: 3; overflow: hidden }

/* Signing in */
.sign-in { width: 100%; max-width: 24rem; margin-inline: auto }
.signed-out { visibility: hidden }
.sign-in-again { width: 26rem; border: 0; background: none; box-shadow: none }
.sign-in-again[open] { display: grid; gap: 1rem }
.sign-in-again > .row { order: -1 }
.sign-in-again::backdrop { background: var(--background) }
fieldset[name=code] { display: contents }

/* Text that people have written */
.prose { max-width: 46rem; line-height: 1.6; white-space: pre-line }
.prose > p { max-width: none; margin-block: 0 }
.prose > p + p { margin-top: 1.6em }
.reading { width: 100%; max-width: 52rem; margin-inline: auto }
.eyebrow { font-size: .78rem; font-weight: 600; letter-spacing: .05em; text-transform: uppercase; color: var(--muted-foreground) }
.paper {
  display: grid;
  gap: 1.5rem;
  padding: clamp(1rem, 4vw, 3rem);
  border: 1px solid var(--border);
  background: var(--card);
  box-shadow: 0 8px 24px -16px rgb(0 0 0 / .3);
}
.words { font: 1.1rem / 1.55 var(--font-letter); white-space: pre-line }
/* Accents can be piled on a letter until they cover the lines around it. */
.words, :has(> .typed) { overflow: clip; overflow-clip-margin: .25em }
:is(a, .author > span):has(> .typed) { display: inline-block; max-width: 100% }
:is(h1, h2) > .typed { display: block }
.paragraphs { display: grid; gap: 1.4rem; margin: 0; padding-inline-start: 1.8rem; list-style: decimal }
.paragraphs > li { padding-inline-start: .4rem }
.paragraphs > li::marker { font-size: .85rem; color: var(--muted-foreground) }

/* A plan's heading, and the planners' desk */
.plan-heading { --gap: .5rem; flex: 1 1 20rem }
.plan-heading .row { gap: .4rem .9rem }
.plan-documents { margin-top: .75rem }
.desk-progress { display: grid; gap: .35rem; flex: 0 1 18rem }
.desk-progress progress { width: 100% }
.desk-panel { padding-top: 1.5rem }
.response-dialog { width: 42rem }
.response-dialog textarea { min-height: 8rem }
.reuse-dialog { margin-top: 1rem }  /* so that its search stays put as the list shrinks */
.preview-heading { margin-top: 1.5rem }
.author { white-space: normal; overflow-wrap: anywhere }
td .author { display: block; min-width: 12rem }
.author-email { padding: .1em .4em; border-radius: var(--radius); background: var(--tint); font-size: .9em; unicode-bidi: isolate }
/* Laying out a page of the longest paragraphs takes seconds, so each waits until it's scrolled to. */
.excerpts .long { content-visibility: auto; contain-intrinsic-height: auto 100vh }
.excerpts li { padding-block: 1rem }
.excerpts a, .copies-link { font-size: .9rem }
.copies-link { white-space: nowrap }

@media print {
  .screen-only { display: none }
  .paper { padding: 0; border: 0; background: none; box-shadow: none }
}
