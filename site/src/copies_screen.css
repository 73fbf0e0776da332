.copy-rows { display: grid; grid-template-columns: minmax(0, 1fr); gap: .6rem; margin: 0; padding: 0; list-style: none }

.copy-rows > li {
  display: grid;
  grid-template-columns: minmax(0, 1fr) minmax(0, 1fr);
  gap: .75rem 1.25rem;
  align-items: baseline;
  padding: 1.1rem 1.25rem;
  border: 1px solid var(--border);
  border-inline-start: 4px solid var(--success);
  border-radius: var(--radius);
  background: var(--card);
}
.copy-rows > li.uncovered { --amber: #e9a100; border-inline-start-color: var(--amber); background: color-mix(in oklab, var(--amber) 7%, var(--card)) }
.copy-rows h3 { margin: 0 }
.copy-rows details { grid-column: 1 / -1; margin: 0; padding: 0; border: 0 }

@media (max-width: 48rem) {
  .copy-rows > li { grid-template-columns: minmax(0, 1fr) }
}
