.trend { display: grid; gap: 0.6rem }
.plot { display: grid; grid-template: "scale drawing" 11rem ". dates" ". slider" / auto minmax(0, 1fr); gap: 0.35rem 0.5rem; margin-top: 0.25rem }
.scale, .dates { display: flex; justify-content: space-between; color: var(--muted-foreground); font-size: 0.75rem; line-height: 1 }
.scale { grid-area: scale; flex-direction: column; text-align: end }
.dates { grid-area: dates }
input { grid-area: slider; width: 100%; margin: 0 }
.readout { text-align: center }

svg { grid-area: drawing; width: 100%; height: 100%; border-bottom: 1px solid var(--border) }
path { fill: var(--series) }
.trend .ever { --series: color-mix(in srgb, var(--ash) 60%, var(--background)) }
.forecast { --series: color-mix(in srgb, var(--ember) 42%, var(--background)) }
rect { fill: transparent }
rect:hover { fill: color-mix(in srgb, var(--foreground) 45%, transparent) }
.today { stroke: var(--foreground); stroke-dasharray: 3 3; vector-effect: non-scaling-stroke }
.legend .today { width: 0; border-inline-start: 1px dashed var(--foreground); border-radius: 0 }
