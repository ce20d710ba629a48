.back { display: inline-flex; align-items: center; gap: 0.35rem; width: fit-content; color: var(--muted-foreground); text-decoration: none }
.back:hover { color: var(--foreground) }

.request { display: grid; grid-template: "description panels" auto "more panels" 1fr / minmax(0, 1fr) 19rem; align-items: start; gap: 2rem 3rem }
article { --gap: 0.9rem; grid-area: description; overflow-wrap: anywhere }
article > * { margin: 0 }
aside { grid-area: panels }
.more { grid-area: more; display: grid; grid-template-columns: minmax(0, 1fr); gap: 2.5rem }

.byline { display: flex; flex-wrap: wrap; align-items: center; gap: 0.35rem 0.6rem; color: var(--muted-foreground) }

.decision { display: grid; gap: 0.25rem; padding: 0.8rem 1rem; border-radius: var(--radius); background: var(--muted) }
.frozen .decision { background: color-mix(in srgb, var(--ice) 9%, var(--card)) }

.merge-notice { display: grid; gap: 0.35rem; padding: 1rem 1.25rem; border: 1px solid var(--ember); border-radius: var(--radius); background: color-mix(in srgb, var(--ember) 11%, var(--background)) }
.merge-notice a { display: flex; align-items: center; gap: 0.5rem; width: fit-content; font-size: 1.25rem; font-weight: 600 }

/* With the article's gap, this has as much room above it as the chart's heading. */
.merged-in { margin-top: calc(2rem - var(--gap)) }
.merged-in h2 { font-size: 1rem }
.merged-in ul { margin: 0.35rem 0 0 }

@media (width < 56rem) {
  .request { grid-template: "description" "panels" "more" / minmax(0, 1fr) }
}
