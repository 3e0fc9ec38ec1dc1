.join-code { gap: 0.6rem; border-style: dashed }
.join-code small { color: var(--muted-foreground) }
.join-code strong { font: 700 1.2rem ui-monospace, monospace; letter-spacing: 0.06em }
