.mosaic { display: grid; grid-template-columns: minmax(0, 1fr); gap: 0.5rem; print-color-adjust: exact }
.strip { display: grid; grid-template-columns: 10.5rem minmax(0, 1fr); gap: 0.2rem 0.75rem; align-items: center }
.strip p { display: grid; margin: 0; overflow-wrap: anywhere }
.strip strong { color: var(--ink) }
.blocks { display: flex; flex-wrap: wrap; gap: 3px }

/* A block grows to its share of the credits, but is never narrower than its name's longest word.
   So a bar wraps only if its names don't fit side by side. */
.block {
  display: flex;
  flex: 1 1 0;
  flex-direction: column;
  justify-content: center;
  align-items: center;
  min-width: min-content;
  max-width: var(--share);
  min-height: 3.2rem;
  padding: 0.2rem 0.3rem;
  border-radius: 7px;
  color: var(--ink);
  font-size: 0.75rem;
  line-height: 1.2;
  text-align: center;
}

.block b { font: 600 1.1rem var(--font-heading) }
.name { max-width: 14rem; overflow-wrap: break-word }
.earned { background: color-mix(in oklab, var(--tint), var(--ink) 10%) }
.awaited { box-shadow: inset 0 0 0 1px var(--ink) }
.room { white-space: nowrap; background: repeating-linear-gradient(135deg, var(--tint) 0 2px, transparent 2px 7px); box-shadow: inset 0 0 0 1px var(--tint) }

.legend {
  --tint: var(--border);
  --ink: var(--muted-foreground);
  display: flex;
  gap: 0.35rem;
  justify-content: end;
  align-items: center;
  max-width: none;
  color: var(--ink);
  font-size: 0.8rem;
}

.key { width: 0.9rem; height: 0.9rem; margin-left: 0.5rem; border-radius: 3px }

@media (max-width: 44rem) {
  .strip { grid-template-columns: minmax(0, 1fr); margin-bottom: 0.4rem }
  .strip p { display: flex; justify-content: space-between }

  /* Here the blocks are drawn larger, over several lines, so that their sizes still differ. */
  .block { flex: 0 1 calc(var(--share) * 2.35); max-width: none }
  .block b { font-size: 0.9rem }
}
