.verdict {
  display: grid;
  grid-template-columns: minmax(0, 3fr) minmax(0, 2fr);
  gap: 0.75rem 1.25rem;
  align-items: center;
  padding: 1.1rem 1.25rem;
  border: 1px solid var(--warning-mark);
  overflow-wrap: anywhere;
}

.verdict > * { margin: 0 }
.works { border-color: var(--success-mark); background: var(--success-soft) }
.problems { margin: 0.4rem 0 0; padding-inline-start: 1.2rem }
.problems:empty { display: none }

.finish { display: flex; flex-wrap: wrap; gap: 0.5rem 2rem }
.finish dd { margin: 0; font: 600 1.5rem var(--font-heading) }
.finish small { display: inline; font-size: 1rem; font-weight: 400 }
.lacks { padding: 0.6rem 1rem; border-radius: var(--radius); background: var(--muted); list-style: none }

@media (max-width: 60rem) { .verdict { grid-template-columns: minmax(0, 1fr) } }
