.strength { display: grid; gap: 0.3rem; font-variant-numeric: tabular-nums }
.strength p { display: flex; align-items: baseline; gap: 0.6rem; margin: 0 }
.strength p span { color: var(--muted-foreground); font-size: 0.8125rem }

.track { display: grid; height: 0.75rem }
.track > div { grid-area: 1 / 1; border-radius: 3px; background: var(--series) }

@media (prefers-reduced-motion: no-preference) {
  .track > div { transition: width 400ms ease-out }
}
