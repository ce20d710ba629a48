.lookalikes { display: grid; gap: 0.5rem; padding: 0.8rem 1rem; border-radius: var(--radius); background: var(--muted) }
p { display: flex; align-items: center; justify-content: space-between; gap: 0.75rem; max-width: none }
a { overflow-wrap: anywhere }
