.settings { display: grid; grid-template-columns: repeat(auto-fit, minmax(min(26rem, 100%), 1fr)); gap: 1.25rem; margin-top: 2rem }
.checkpoint { padding: 0.2rem 0.3rem 0.2rem 0.8rem; border-radius: var(--radius); background: var(--muted) }
.new-checkpoint { display: grid; grid-template-columns: 1fr 1fr auto; gap: 0.6rem; align-items: end }
.new-checkpoint button { align-self: end; margin: 0 }
