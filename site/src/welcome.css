.welcome { display: grid; grid-template-columns: minmax(0, 32rem) 24rem; place-content: center; align-items: center; gap: 2.5rem 5rem; min-height: 100dvh; padding: 2rem 1rem }
.name { display: flex; align-items: center; gap: 0.4rem; color: var(--primary-text); font-size: 1.0625rem; font-weight: 700 }
h1 { font-size: clamp(2rem, 5vw, 3rem); line-height: 1.1 }
.pitch { color: var(--muted-foreground); font-size: 1.0625rem }

.staircase { display: flex; align-items: end; gap: 0.4rem; margin: 0.5rem 0 0; padding: 0; list-style: none }
.staircase li { display: grid; flex: 1; gap: 0.25rem; min-width: 0; margin: 0; text-align: center }
.staircase span { border-radius: 4px; background: var(--ember) }
.staircase small { color: var(--muted-foreground); font-size: 0.6875rem; white-space: nowrap }

@media (width < 56rem) {
  .welcome { grid-template-columns: minmax(0, 24rem) }
}
