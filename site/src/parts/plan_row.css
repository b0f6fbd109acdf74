.exam { flex-wrap: wrap; gap: 0.4rem 0.5rem; align-items: center; padding-block: 0.6rem }
.about { flex: 1 1 7rem; min-width: 0; overflow-wrap: anywhere }
.about strong { font-weight: 550 }
.choices { display: flex; flex: none; flex-wrap: wrap; gap: 0.5rem; align-items: center; max-width: 100% }
.choices select { width: auto; min-width: 0 }
.remove { flex: none }
.expected, .expected > :global(div) { display: contents }
.expected :global(label) { display: flex; flex: none; gap: 0.35rem; align-items: center; color: var(--muted-foreground); font-weight: 400; white-space: nowrap }
.expected :global(input) { width: 3.2rem; padding-inline: 0; color: var(--foreground); text-align: center }

/* A field's message gets a line of its own, and doesn't widen the fields. */
.expected :global(.field-error) { width: 0; min-width: 100%; white-space: normal }

.flag { flex: 1 0 100%; max-width: none; margin: 0; font-size: 0.9rem; overflow-wrap: anywhere }
.flag .badge { margin-inline-end: 0.5rem }

/* On a phone the fields get a line of their own, under the name and its Remove. */
@media (max-width: 40rem) {
  .planned .choices { flex-basis: 100%; order: 1 }
  .planned select { flex: 1 }
  .flag { order: 2 }
}
