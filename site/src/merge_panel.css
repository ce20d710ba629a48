h2, p { overflow-wrap: anywhere }
.stack > * { margin: 0 }
footer { display: flex; flex-wrap: wrap; justify-content: flex-end; gap: 0.5rem }
.start { width: 100% }

/* The list scrolls by itself, so that the search and Cancel stay in view. */
.stack :global([role=listbox]) { max-height: min(20rem, 40dvh); overflow-y: auto }
.summary { min-width: 0; padding-block: 0.25rem; white-space: normal }
