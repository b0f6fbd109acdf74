.figures {
  display: grid;
  grid-template-columns: repeat(auto-fit, minmax(min(17rem, 100%), 1fr));
  gap: 1.25rem 2rem;
  padding: 1.6rem 1.9rem;
  border-radius: 16px;
  background: linear-gradient(115deg, #0f3f3a, #17695f);
  color: #d3ebe5;
  print-color-adjust: exact;
}

.figures :is(dt, dd, small) { margin: 0; color: inherit }
.figures .figure { color: white; font: 600 clamp(2rem, 3.4vw, 2.7rem) / 1.25 var(--font-heading) }
.figure small { display: inline; font-size: 1.2rem; font-weight: 400 }
.by-plan a { color: white; font-weight: 600; text-decoration: underline; outline-color: white }
.attention { display: grid; gap: 0.6rem }
.attention > p { max-width: none }

.notice {
  display: flex;
  gap: 1rem;
  justify-content: space-between;
  align-items: center;
  padding: 0.8rem 1.1rem;
  border: 1px solid var(--warning-mark);
  border-radius: var(--radius);
  background: var(--card);
}

.notice > * { margin: 0 }
.notice > button { flex: none }
.notice .row { --gap: 0.2rem 0.5rem }
.notice h2 { font-size: 1.15rem }
.grave { border-color: var(--destructive) }
