.group { margin-block: 2rem 0; display: grid; grid-template-columns: 15rem minmax(0, 1fr); align-items: start; gap: 0.75rem 2rem; padding: 0; border: 0 }
.group > * { margin: 0 }

ul { padding: 0; list-style: none; border: 1px solid var(--border); border-radius: var(--radius); background: var(--card) }
li { display: flex; flex-wrap: wrap; align-items: center; gap: 0.5rem 1.25rem; margin: 0; padding: 0.8rem 1.25rem }
li + li { border-top: 1px solid var(--border) }

.summary { flex: 1 1 16rem }
.answers { display: flex; gap: 0.5rem; margin-inline-start: auto }

@media (width < 56rem) {
  .group { grid-template-columns: minmax(0, 1fr) }
}
