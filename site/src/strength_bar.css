.strength { display: grid; gap: 0.3rem; font-variant-numeric: tabular-nums }
.strength p { display: flex; align-items: baseline; gap: 0.6rem; margin: 0 }
.strength p span { color: var(--muted-foreground); font-size: 0.8125rem }

.track { display: grid; height: 0.75rem }
.track > div { grid-area: 1 / 1; border-radius: 3px }
.ever { background: var(--ash) }
.present { background: var(--ember) }

@media (prefers-reduced-motion: no-preference) {
  .track > div { transition: width 400ms ease-out }
}

.legend { display: flex; flex-wrap: wrap; gap: 0.25rem 1rem; margin: 0; padding: 0; list-style: none }
.legend li { display: flex; align-items: center; gap: 0.4rem; margin: 0; color: var(--muted-foreground); font-size: 0.8125rem }
.legend span { width: 0.75rem; height: 0.75rem; border-radius: 3px }
