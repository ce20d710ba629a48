ol { display: grid; gap: 1.25rem; margin: 0; padding: 0; list-style: none }
li { display: grid; grid-template-columns: auto minmax(0, 1fr); align-items: start; gap: 0.75rem; margin: 0 }
.heading { display: flex; flex-wrap: wrap; align-items: center; gap: 0 0.5rem; min-height: 1.75rem; max-width: none; overflow-wrap: anywhere }
.backing { padding-inline: 0.5rem; border: 1px solid var(--border); border-radius: 1rem; color: var(--muted-foreground); font-size: 0.75rem; white-space: nowrap }
form { gap: 0.6rem; max-width: none }
