.reach { display: grid; grid-template-columns: repeat(auto-fit, minmax(min(24rem, 100%), 1fr)); gap: 1.25rem }
.heads { display: flex; justify-content: space-between; max-width: none; padding: 0 0.6rem 0.3rem; color: var(--muted-foreground); font-size: 0.85rem }

.rung {
  display: grid;
  grid-template-columns: 2.4rem 1fr 7.2rem;
  gap: 0.6rem;
  align-items: center;
  width: 100%;
  padding: 0.3rem 0.6rem;
  border-radius: 7px;
}

.rung:hover { background: var(--muted) }
.rung[aria-pressed="true"] { background: var(--selected); font-weight: 600 }
.rung b { font: 600 1.15rem var(--font-heading); text-align: start }
.needed { text-align: end; white-space: nowrap }
.track { border-radius: 4px; background: var(--secondary) }
.track span { display: block; height: 8px; border-radius: 4px; background: var(--chart-1) }

.outcome { display: grid; max-width: none; padding: 1.5rem; border-radius: var(--radius); background: var(--selected); text-align: center }
.outcome b { color: var(--primary-text); font: 600 4.5rem / 1.1 var(--font-heading) }
.guess { display: grid; grid-template-columns: 1fr 9.5rem; align-items: center }
