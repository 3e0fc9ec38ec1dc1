.headline { display: grid; gap: 1rem }
.headline > * { margin: 0 }
.headline h2 { font-size: 1.8rem }

.overruled { display: grid; grid-template-columns: repeat(auto-fit, minmax(min(20rem, 100%), 1fr)); gap: 1rem 2.5rem; overflow-wrap: anywhere }
.overruled * { margin: 0 }
.overruled :global(h3) { margin: 0 0 0.3rem; font-size: 1.05rem }
.overruled ul { display: grid; align-content: start; gap: 0.75rem; padding: 0; list-style: none }
.overruled li { padding-inline-start: 0.8rem; border-inline-start: 3px solid var(--alone) }
.names { color: var(--alone-text) }
