.board { columns: 27rem; column-gap: 1.25rem }
.card { margin-bottom: 1.25rem; padding: 0 1.25rem 0.5rem; break-inside: avoid; overflow: clip }

.card > header {
  display: flex;
  gap: 1rem;
  justify-content: space-between;
  align-items: baseline;
  margin: 0 -1.25rem;
  padding: 0.8rem 1.25rem;
  background: var(--tint, var(--muted));
  color: var(--ink, var(--foreground));
}

.filled { font-weight: 600; white-space: nowrap }

.free {
  margin: 0.75rem 0;
  padding: 0.6rem;
  border: 1px dashed var(--input);
  border-radius: var(--radius);
  color: var(--muted-foreground);
  text-align: center;
}
