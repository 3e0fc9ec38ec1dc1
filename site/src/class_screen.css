.join-code { gap: 0.6rem }
.join-code small { color: var(--muted-foreground) }
.join-code strong { font: 700 1.2rem ui-monospace, monospace; letter-spacing: 0.06em }
