.summary { max-width: none; padding-block: .8rem; border-block: 1px solid var(--border) }
li { scroll-margin-top: 5rem }
li > small { display: block; margin-top: .3rem; font-style: italic }

.reply {
  display: grid;
  gap: .5rem;
  margin-top: .8rem;
  padding: 1rem 1.25rem;
  border-inline-start: 3px solid var(--primary-text);
  background: var(--tint);
  break-inside: avoid;
}
.reply > * { margin-block: 0 }
.reply h2 { font: 600 1rem var(--font-sans); color: var(--primary-text) }

@media (max-width: 34rem) {
  .reply { margin-inline-start: -2.2rem; padding-inline: .9rem }
}
