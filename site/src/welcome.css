.welcome { display: grid; grid-template-columns: repeat(auto-fit, minmax(min(22rem, 100%), 1fr)); align-content: center; align-items: center; gap: 2rem 3rem; max-width: 64rem; min-height: 90dvh; margin-inline: auto; padding: 1.5rem }
.pitch { display: grid; gap: 1.5rem }
.pitch > * { margin: 0 }
h1 { font-size: clamp(1.9rem, 5vw, 3.1rem); line-height: 1.08 }
ol { display: grid; gap: 0.9rem; padding: 0; list-style: none }
li { padding-inline-start: 0.9rem; border-inline-start: 4px solid var(--right); color: var(--muted-foreground) }
li.alone { border-color: var(--alone) }
li.together { border-color: var(--together) }
strong { color: var(--foreground) }
