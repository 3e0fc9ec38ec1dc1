.taking { width: 100%; max-width: 44rem; margin-inline: auto }
hgroup { margin-top: -1rem; overflow-wrap: anywhere }
h1 { outline: none; scroll-margin-top: 12rem }

.steps { display: grid; grid-template-columns: repeat(3, 1fr); gap: 0.4rem; margin-top: -0.5rem; padding: 0 }
.steps li { --tone: var(--right); display: flex; align-items: center; gap: 0.4rem; margin: 0; padding-top: 0.5rem; border-top: 5px solid var(--border); color: var(--muted-foreground) }
.steps .alone { --tone: var(--alone) }
.steps .together { --tone: var(--together) }
.steps [aria-current] { border-color: var(--tone); color: var(--foreground); font-weight: 600 }

.waiting ul { display: grid; gap: 0.6rem; padding: 0 }
.waiting li { display: flex; align-items: center; gap: 0.6rem; margin: 0 }
.name { flex: 1; overflow-wrap: anywhere }
