.decisions h2 { font-size: 1rem }
