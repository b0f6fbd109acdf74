.tools { --gap: 0.25rem; flex-wrap: nowrap }

.example {
  max-width: none;
  margin-bottom: 1.25rem;
  padding: 0.5rem 1rem;
  border-radius: var(--radius);
  background: var(--selected);
  text-align: center;
}

@media print { .tools, .example { display: none } }
