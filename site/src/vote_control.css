.embers { display: inline-flex; gap: 3px }
.embers i { width: 0.65rem; height: 0.65rem; border-radius: 50%; background: var(--ash); transition: background-color 400ms }
.embers .lit { background: var(--ember) }

.own-vote { display: flex; align-items: center; justify-content: space-between; gap: 0.75rem }
.own-vote > div { display: grid; gap: 0.15rem }
.own-vote small { color: var(--muted-foreground) }

.back { width: 100% }
.back :global(svg) { color: var(--ember) }
