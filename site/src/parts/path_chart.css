.pace { max-width: none; color: var(--muted-foreground); overflow-wrap: anywhere }
.chart { display: flex; padding: 0; overflow-x: auto; list-style: none; print-color-adjust: exact }
.chart li { display: grid; flex: 1 0 1.9rem; grid-template-columns: minmax(0, 1fr); align-content: start; justify-items: center; min-width: 0; margin: 0; font-size: 0.85rem }
.plot { position: relative; width: 100%; height: 12rem; margin: 1.6rem 0 0.3rem; border-bottom: 1px solid var(--input) }
.boundary .plot { border-right: 1px dashed var(--input) }
.present abbr { color: var(--primary-text); font-weight: 700 }
abbr { text-decoration: none }

.bar { position: absolute; inset: auto 14% 0; border-radius: 6px 6px 0 0 }
.bar b { position: absolute; inset: auto -1rem 100%; font-weight: 600; text-align: center }
.earned { background: var(--chart-1) }

.projected {
  background: repeating-linear-gradient(135deg, var(--selected) 0 4px, transparent 4px 8px);
  box-shadow: inset 0 0 0 1px var(--chart-1);
}

@media (max-width: 44rem) { .chart small { margin-top: 0.3rem; writing-mode: vertical-rl } }
