/* These wrap, so that a long address doesn't push the scores out of sight. */
.scores :global(thead button) { height: auto; padding-block: 0.3rem; white-space: normal; text-align: inherit }
.scores :global(.email) { min-width: 12rem; white-space: normal; overflow-wrap: anywhere }
