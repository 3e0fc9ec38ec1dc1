.team { grid-template-rows: auto 1fr auto; gap: 0.9rem }
.team > * { margin: 0 }
header, footer { display: flex; align-items: center; justify-content: space-between; gap: 0.75rem }
.team ul { display: grid; align-content: start; gap: 0.6rem; padding: 0 }
.member { display: flex; align-items: center; gap: 0.6rem; margin: 0 }
.member > div { display: grid; flex: 1; line-height: 1.25; overflow-wrap: anywhere }
small { color: var(--muted-foreground) }
footer small { white-space: nowrap }
.answering { color: var(--alone-text) }
.finished { color: var(--right) }
progress { flex: 1 }
.latecomers { display: flex; flex-wrap: wrap; align-items: center }
