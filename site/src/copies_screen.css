.copy-rows { display: grid; grid-template-columns: minmax(0, 1fr); gap: .6rem; margin: 0; padding: 0; list-style: none }

.copy-rows > li {
  display: grid;
  grid-template: "title controls" auto "letters controls" 1fr / minmax(0, 6fr) minmax(0, 5fr);
  gap: .75rem 1.25rem;
  align-items: start;
  padding: 1.1rem 1.25rem;
  border: 1px solid var(--border);
  border-inline-start: 4px solid var(--success);
  border-radius: var(--radius);
  background: var(--card);
}
.copy-rows > li.uncovered { --amber: #e9a100; border-inline-start-color: var(--amber); background: color-mix(in oklab, var(--amber) 7%, var(--card)) }
.copy-rows h3 { grid-area: title; margin: 0 }

.row-letters { grid-area: letters; font-size: .9rem }
.row-letters li { padding-block: .4rem }
.row-controls { grid-area: controls; --gap: .45rem }
.cover-like { height: auto; padding-block: .35rem; justify-content: start; text-align: start; white-space: normal; overflow-wrap: anywhere }

@media (max-width: 48rem) {
  .copy-rows > li { grid-template: "title" "controls" "letters" / minmax(0, 1fr) }
}
