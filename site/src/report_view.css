.filters { --gap: 1rem; margin-top: .75rem }
.filters input[type=search] { flex: 0 1 22rem }

.answer { display: grid; grid-template-columns: 1fr 13rem; gap: .75rem 3rem; padding-block: 1.5rem; border-top: 1px solid var(--border); break-inside: avoid }
.answer > .stack { --gap: .6rem; margin: 0 }
.raised { display: grid; gap: .4rem; align-content: start; font-size: .95rem; color: var(--muted-foreground) }
.raised p { margin: 0 }
.raised b { color: var(--foreground) }
.raised progress { width: 100% }

@media (max-width: 44rem) {
  .answer { grid-template-columns: 1fr }
}
