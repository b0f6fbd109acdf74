.timeline { padding: 0 0 0 0.5rem; list-style: none }

.term {
  position: relative;
  display: grid;
  grid-template-columns: 10.5rem minmax(0, 1fr);
  gap: 0.6rem 1rem;
  margin: 0;
  padding: 0 0 2rem 1.4rem;
  border-left: 2px solid var(--border);
}

.term::before {
  content: "";
  position: absolute;
  top: 0.35rem;
  left: -8px;
  box-sizing: border-box;
  width: 14px;
  height: 14px;
  border: 2px solid var(--input);
  border-radius: 50%;
  background: var(--background);
}

.present::before { border-color: var(--primary); background: var(--primary) }
.events { display: grid; grid-template-columns: repeat(auto-fill, minmax(min(15rem, 100%), 1fr)); gap: 0.6rem }

.event {
  display: grid;
  gap: 0.1rem;
  place-content: start;
  padding: 0.65rem 0.9rem;
  border-radius: var(--radius);
  background: var(--secondary);
  text-align: start;
  overflow-wrap: anywhere;
}

.event:hover { box-shadow: inset 0 0 0 1px var(--input) }
.event em { font-size: 0.85rem }
.passed { background: var(--success-soft) }
.failed, .unexcused { background: var(--destructive-soft) }
.leave { background: var(--warning-soft) }
.add { height: auto; min-height: 3rem; border: 1px dashed var(--border); color: var(--muted-foreground) }

@media (max-width: 44rem) { .term { grid-template-columns: minmax(0, 1fr) } }
@media print { .add { display: none } }
