.workbench { display: grid; gap: .6rem; margin: 0; padding: 0; list-style: none }

.workbench > li {
  display: grid;
  grid-template-columns: 1.25rem minmax(0, 3fr) minmax(0, 2fr);
  gap: .75rem 1.25rem;
  align-items: baseline;
  padding: 1.1rem 1.25rem;
  border: 1px solid var(--border);
  border-inline-start: 4px solid var(--success);
  border-radius: var(--radius);
  background: var(--card);
  scroll-margin-top: 5rem;
}
.workbench > li.uncovered { border-inline-start-color: var(--warning); background: color-mix(in oklab, var(--warning) 5%, var(--card)) }

@media (max-width: 48rem) {
  .workbench > li { grid-template-columns: minmax(0, 1fr) }
}
