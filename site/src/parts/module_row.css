.module { flex-wrap: nowrap; align-items: center; padding-block: 0.6rem }
.about { flex: 1; min-width: 0; overflow-wrap: anywhere }
.about strong { font-weight: 550 }
.about select { width: auto; max-width: 100%; min-height: 0; height: 1.9rem; margin-top: 0.3rem; padding-block: 0; font-size: 0.85rem; justify-self: start }
.flags { display: flex; flex-wrap: wrap; gap: 0.3rem; margin-top: 0.25rem }
.grade { min-width: 2.4rem; font: 600 1.1rem var(--font-heading); text-align: end }

.pips { display: inline-flex; flex-wrap: wrap; gap: 4px; align-items: center; max-width: 6rem }
.pip { width: 11px; height: 11px; border-radius: 50%; print-color-adjust: exact }
.unused { border: 1.5px solid var(--input) }
.passed { background: var(--success-mark) }
.failed, .unexcused { border-radius: 2px; background: var(--destructive); rotate: 45deg; scale: 0.85 }

/* A dash shows that this one used no try. */
.excused { height: 3px; border-radius: 2px; background: var(--input) }
