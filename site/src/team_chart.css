.chart * { margin: 0 }
.legend { max-width: none; display: flex; flex-wrap: wrap; gap: 0.3rem 1.5rem; padding-bottom: 0.9rem }
.legend strong { margin-inline-end: auto }
.legend span { display: flex; align-items: center; gap: 0.5rem; color: var(--muted-foreground) }
.legend i { width: 0.8rem; height: 0.8rem }

.line { display: grid; grid-template: "name track verdict" / 9rem 1fr 13rem; align-items: center; gap: 0.25rem 1.5rem; padding-block: 0.6rem; border-top: 1px solid var(--border) }
.verdict { display: grid; grid-area: verdict; justify-items: end; gap: 0.2rem }
small { color: var(--muted-foreground) }

/* Members sit above the line and the team below it, so that neither hides the other in a tie. */
.track { position: relative; grid-area: track; height: 3.4rem; margin-inline: 0.8rem; background: linear-gradient(var(--border), var(--border)) center / 100% 2px no-repeat }
.track > * { position: absolute; translate: -50% }
.dot { top: 0.2rem; display: grid; place-items: center; width: 1.4rem; height: 1.4rem; border-radius: 50%; background: var(--alone); color: #1d1300; font-size: 0.72rem; font-weight: 700 }
.diamond { top: 1.95rem; width: 1.1rem; height: 1.1rem; border-radius: 3px; background: var(--together); rotate: 45deg }
.axis { padding-bottom: 0 }
.axis .track { height: 1.2rem; background: none }

@media (max-width: 46rem) {
  .line { grid-template: "name verdict" "track track" / 1fr auto }
}
