.tiles { display: grid; grid-template-columns: repeat(auto-fill, minmax(10.5rem, 1fr)); gap: 0.6rem }

.tile {
  display: grid;
  gap: 0.1rem;
  place-content: start;
  padding: 0.8rem 1rem;
  border-radius: var(--radius);
  background: var(--tint);
  color: var(--ink);
  text-align: start;
  overflow-wrap: anywhere;
}

.tile:hover { box-shadow: inset 0 0 0 1px var(--ink) }
