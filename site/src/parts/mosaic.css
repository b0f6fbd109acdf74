.mosaic { display: grid; grid-template-columns: minmax(0, 1fr); gap: 0.5rem; print-color-adjust: exact }
.strip { display: grid; grid-template-columns: 10.5rem minmax(0, 1fr); gap: 0.2rem 0.75rem; align-items: center }
.strip p { display: grid; margin: 0; overflow-wrap: anywhere }
.strip strong { color: var(--ink) }
.blocks { display: flex; gap: 3px; height: 3.2rem }

.block {
  display: grid;
  align-content: center;
  min-width: 0;
  overflow: hidden;
  border-radius: 7px;
  color: var(--ink);
  font-size: 0.75rem;
  text-align: center;
  white-space: nowrap;
}

.block b { font: 600 1.1rem var(--font-heading) }
.name { padding-inline: 0.3rem; overflow: hidden; text-overflow: ellipsis }
.earned { background: color-mix(in oklab, var(--tint), var(--ink) 10%) }
.awaited { box-shadow: inset 0 0 0 1px var(--ink) }
.room { background: repeating-linear-gradient(135deg, var(--tint) 0 2px, transparent 2px 7px); box-shadow: inset 0 0 0 1px var(--tint) }

.legend {
  --tint: var(--border);
  --ink: var(--muted-foreground);
  display: flex;
  gap: 0.35rem;
  justify-content: end;
  align-items: center;
  max-width: none;
  color: var(--ink);
  font-size: 0.8rem;
}

.key { width: 0.9rem; height: 0.9rem; margin-left: 0.5rem; border-radius: 3px }

@media (max-width: 44rem) {
  .strip { grid-template-columns: minmax(0, 1fr); margin-bottom: 0.4rem }
  .strip p { display: flex; justify-content: space-between }
  .blocks { gap: 2px; height: 2.2rem }
  .block b { font-size: 0.8rem }
  .name { display: none }
}
