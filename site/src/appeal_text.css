.appeal { display: grid; gap: 0.3rem; padding-inline-start: 0.8rem; border-inline-start: 3px solid var(--together); overflow-wrap: anywhere }
p { margin: 0 }
small { color: var(--muted-foreground) }
.reason { white-space: pre-wrap }
