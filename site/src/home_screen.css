.class-card { display: grid; align-content: start; justify-items: start; gap: 0.4rem; border-top: 5px solid var(--together); color: inherit; text-decoration: none }
.class-card:hover { background: var(--together-wash) }
.new-tile { border-style: dashed; background: none; box-shadow: none }
