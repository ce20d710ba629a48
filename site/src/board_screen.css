.nudge {
  display: flex;
  flex-wrap: wrap;
  align-items: center;
  gap: 0.25rem 0.5rem;
  max-width: none;
  padding: 0.65rem 1rem;
  border-radius: var(--radius);
  background: color-mix(in srgb, var(--ember) 11%, var(--background));
}
.nudge a { font-weight: 600 }

.toolbar { display: flex; flex-wrap: wrap; align-items: center; justify-content: space-between; gap: 0.75rem 1.5rem }
.filters { display: flex; flex: 0 1 28rem; gap: 0.5rem; min-width: 0 }
.filters input { flex: 1; min-width: 0 }
.filters select { width: auto }

.ranking { margin: 0; padding: 0; list-style: none; border: 1px solid var(--border); border-radius: var(--radius); background: var(--card) }
.ranking > li {
  display: grid;
  grid-template: "rank summary bar vote" / 2rem minmax(0, 5fr) minmax(0, 4fr) 11rem;
  align-items: center;
  gap: 0.6rem 1.25rem;
  margin: 0;
  padding: 0.9rem 1.25rem;
}
.ranking > li + li { border-top: 1px solid var(--border) }

.rank { grid-area: rank; color: var(--muted-foreground); font-size: 1.25rem; font-weight: 600; font-variant-numeric: tabular-nums; text-align: center }
.summary { grid-area: summary }
.shift { display: inline-flex; align-items: center; gap: 0.25rem }
.shift.higher { color: var(--primary-text) }
.bar { grid-area: bar }
.vote { grid-area: vote }

@media (width < 56rem) {
  .ranking > li { grid-template: "rank summary" ". bar" ". vote" / 1.75rem minmax(0, 1fr); column-gap: 0.6rem; padding: 0.9rem }
  .rank { align-self: start; line-height: 1.2 }
}
