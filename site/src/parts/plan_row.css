.exam { flex-wrap: wrap; gap: 0.4rem 1rem; align-items: center; padding-block: 0.6rem }
.about { flex: 1 1 9rem; min-width: 0; overflow-wrap: anywhere }
.about strong { font-weight: 550 }
.choices { display: flex; flex: none; gap: 0.5rem; align-items: center; max-width: 100% }
.choices select { width: auto; min-width: 0 }
.choices button { flex: none }
.expected { display: flex; gap: 0.35rem; align-items: center; color: var(--muted-foreground); font-size: 0.85rem; font-weight: 400 }
.expected input { width: 3.2rem; padding-inline: 0; color: var(--foreground); text-align: center }
.flag { flex: 1 0 100%; max-width: none; margin: 0; font-size: 0.9rem; overflow-wrap: anywhere }
.flag .badge { margin-inline-end: 0.5rem }
