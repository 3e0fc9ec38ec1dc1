.appeal { display: grid; padding-inline-start: 0.8rem; border-inline-start: 3px solid var(--together); overflow-wrap: anywhere }
.heading { display: flex; align-items: start; justify-content: space-between; gap: 0.75rem }
.badge { flex: none }
small { margin-top: 0.3rem; color: var(--muted-foreground) }
.reason, .reply { margin: 0; white-space: pre-wrap }
