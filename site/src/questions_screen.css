.workbench { display: grid; grid-template-columns: repeat(auto-fit, minmax(min(24rem, 100%), 1fr)); align-items: start; gap: 1.5rem }
.draft-question { display: flex; flex: 1; align-items: start; min-width: 0; padding-block: 0.5rem }
.summary { display: grid; flex: 1; align-content: start; gap: 0.5rem; min-width: 0; overflow-wrap: anywhere }
.summary :global(h3) { font-size: 1.1rem }
.summary ul { display: grid; gap: 0.15rem; padding: 0 }
.summary li { display: flex; align-items: baseline; gap: 0.5rem; margin: 0; color: var(--muted-foreground) }
.summary li.right { color: var(--right); font-weight: 600 }
.summary li :global(svg) { align-self: center }

/* The form stays in view beside a long list, if the window is tall enough for all of it. */
@media (min-height: 50rem) { aside { position: sticky; top: 4.5rem } }
