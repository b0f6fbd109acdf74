@import "stet/look";

@palette { color: #17695f; gray: warm }

:root {
  --font-heading: "Iowan Old Style", "Palatino Linotype", Charter, Georgia, serif;
  --font-size: 15px;
  --radius: 10px;
}

:root:has(:modal) { overflow: hidden }

dialog:has(.fields) { width: 34rem }

h1 { font-size: 2rem }
h2 { font-size: 1.3rem; font-family: var(--font-heading) }

/* A tablet's bar has no room for six links with their icons. */
@media (48rem < width < 64rem) { .shell nav svg { display: none } }

/* A list's small print is otherwise cut short at one line. */
.list small { white-space: normal }

/* An area has the same color wherever it's drawn. */
.area-1 { --tint: var(--tint-4); --ink: var(--ink-4) }
.area-2 { --tint: var(--tint-5); --ink: var(--ink-5) }
.area-3 { --tint: var(--tint-3); --ink: var(--ink-3) }
.area-4 { --tint: var(--tint-2); --ink: var(--ink-2) }
.area-5 { --tint: var(--tint-6); --ink: var(--ink-6) }
.area-6 { --tint: var(--tint-1); --ink: var(--ink-1) }

.fields {
  display: grid;
  grid-template-columns: repeat(auto-fit, minmax(min(11rem, 100%), 1fr));
  gap: 1rem;
  align-items: start;
}
