.welcome {
  display: grid;
  grid-template-columns: minmax(0, 3fr) minmax(0, 2fr);
  gap: 2.5rem 4rem;
  align-items: center;
  max-width: 70rem;
  margin: 0 auto;
  padding: 3rem 1.25rem;
}

h1 { font-size: clamp(2.2rem, 5vw, 3.4rem); line-height: 1.08 }
.eyebrow { display: flex; gap: 0.5rem; align-items: center; color: var(--primary-text); font-weight: 600 }
.preview { grid-column: 1 / -1 }
.lead { font-size: 1.15rem }

@media (max-width: 48rem) { .welcome { grid-template-columns: minmax(0, 1fr) } }
