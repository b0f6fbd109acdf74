.usual-grades { display: grid; grid-template-columns: repeat(5, 1fr); gap: 0.35rem }
.usual-grades [aria-pressed="true"] { background: var(--primary); color: var(--primary-foreground) }
