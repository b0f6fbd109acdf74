.tools { justify-content: space-between; align-items: start }
.load :global(label) { display: flex; gap: 0.6rem; align-items: center }
.load :global(input) { width: 4.5rem }

.plan { display: grid; grid-template-columns: minmax(0, 3fr) minmax(0, 2fr); gap: 1.25rem; align-items: start }
.plan .card { margin: 0; padding: 0 1.25rem 0.4rem; overflow: clip }
.plan .card > p { margin-block: 0.7rem 0.3rem }

.plan .card > header {
  display: flex;
  flex-wrap: wrap;
  gap: 0.3rem 0.6rem;
  align-items: center;
  margin: 0 -1.25rem;
  padding: 0.7rem 1.25rem;
  background: var(--muted);
}

/* This only catches the focus when a row is removed. */
.terms { outline: none }

.sum { margin-inline-start: auto; font-weight: 600; white-space: nowrap }
.done { color: var(--muted-foreground); overflow-wrap: anywhere }

@media (max-width: 60rem) { .plan { grid-template-columns: minmax(0, 1fr) } }
