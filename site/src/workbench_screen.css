.workbench { display: grid; gap: .6rem; margin: 0; padding: 0; list-style: none }

.workbench > li {
  display: grid;
  grid-template-columns: 1.25rem minmax(0, 6fr) minmax(0, 5fr);
  gap: .75rem 1.25rem;
  align-items: baseline;
  padding: 1.1rem 1.25rem;
  border: 1px solid var(--border);
  border-inline-start: 4px solid var(--success);
  border-radius: var(--radius);
  background: var(--card);
  scroll-margin-top: 5rem;
}
.workbench > li.uncovered { --amber: #e9a100; border-inline-start-color: var(--amber); background: color-mix(in oklab, var(--amber) 7%, var(--card)) }
.paragraph-notes:not(:empty) { margin-top: .5rem }

@media (max-width: 48rem) {
  .workbench > li { grid-template-columns: minmax(0, 1fr) }
}
