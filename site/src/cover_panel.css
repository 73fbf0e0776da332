.cover { display: grid; grid-template-columns: minmax(0, 1fr); gap: .45rem; font-size: .92rem }

.linked { display: flex; align-items: start; gap: .25rem; padding: .2rem .25rem .2rem .7rem; border-radius: var(--radius); background: var(--tint) }
.linked details { flex: 1; min-width: 0; margin: 0; padding: 0; border: 0 }
.linked summary { padding-block: .3rem }
.linked summary span { flex: 1 }
.linked > button { margin-top: .2rem }
.linked summary b { margin-inline-end: .25rem; font-weight: 500; overflow-wrap: anywhere }
.linked .stack { --gap: .5rem; padding-bottom: .5rem }

.linker { --gap: .35rem }
.linker :global(input) { flex: 1 1 9rem; width: auto; min-width: 0 }

.suggestion {
  display: flex;
  align-items: center;
  justify-content: start;
  gap: .5rem;
  padding: .4rem .7rem;
  border: 1px dashed var(--primary-text);
  border-radius: var(--radius);
  color: var(--primary-text);
}
