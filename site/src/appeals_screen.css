.appealed { display: grid; grid-template-columns: repeat(auto-fit, minmax(min(20rem, 100%), 1fr)); gap: 1rem 2.5rem; overflow-wrap: anywhere }
.appealed :global(h3) { margin: 0 0 0.3rem; font-size: 1.05rem }
ul { display: grid; align-content: start; gap: 1.25rem; padding: 0; list-style: none }
ul, li, p { margin: 0 }
li { display: grid; gap: 0.5rem }
textarea { min-height: 6rem; max-height: 40vh }
