/* A long name would otherwise push the other columns out of view. */
section :global(.wrap) { min-width: 0; overflow-wrap: anywhere }
