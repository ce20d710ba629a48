.decisions { --gap: 0.6rem }
.decisions h2 { font-size: 1rem }
.decisions button { width: 100% }
