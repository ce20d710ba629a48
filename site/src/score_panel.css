.score { --gap: 0.9rem }
.score :global(button.primary) { flex-grow: 1 }
.score > :global(button) { width: 100% }
.score :global(.strength strong) { font-size: 1.75rem; letter-spacing: -0.02em }

.own { display: grid; gap: 0.6rem; padding-top: 1rem; border-top: 1px solid var(--border) }
.own h2 { display: flex; align-items: center; justify-content: space-between; font-size: 1rem }
