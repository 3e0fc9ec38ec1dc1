.breakdown { display: grid; gap: 0.4rem; overflow-wrap: anywhere }
.breakdown :global(*) { margin: 0 }
.line { display: grid; grid-template-columns: 3fr 1fr 1fr; align-items: end; gap: 0.1rem 1.5rem }
.option { display: flex; align-items: end; justify-content: space-between; gap: 0.75rem }
.breakdown :global(h3) { font-size: 1.05rem }
small { color: var(--muted-foreground) }
.right { color: var(--right); font-weight: 600 }
.worked-out { padding-top: 0.4rem; color: var(--together) }

.bar { display: flex; align-items: center; gap: 0.3rem }
.count { min-width: 1.4rem; font-variant-numeric: tabular-nums }
.trough { display: flex; flex: 1; height: 0.6rem; overflow: hidden; border-radius: 1rem; background: var(--muted) }
.alone .trough span { background: var(--alone) }
.together .trough span { background: var(--together) }
.line:not(.right) .trough span { opacity: 0.45 }

@media (max-width: 40rem) {
  .line { grid-template-columns: 1fr 1fr }
  .line > :global(:first-child) { grid-column: span 2 }
}
