.settled { color: var(--muted-foreground) }
.settled small { display: block; line-height: 1.3 }
.settled > :global(svg) { flex: none; color: var(--mark) }
.right { --mark: var(--right); border-color: var(--right); background: var(--right-wash); color: var(--foreground) }
.right > :global(svg) { fill: var(--right) }
.wrong { --mark: var(--wrong); border-color: transparent; background: var(--wrong-wash) }
.wrong .text { text-decoration: line-through }
.right .letter, .wrong .letter { background: var(--mark); color: var(--card) }

.words { display: flex; flex-wrap: wrap; align-items: center; gap: 0.1rem 0.6rem }
.own { background: var(--alone-wash); color: var(--alone-text) }
.explanation { display: flex; gap: 0.6rem; padding: 0.5rem 0.9rem 0 }
.explanation > :global(svg) { flex: none; margin-top: 0.2rem; color: var(--right) }
.question > :global(.appeal) { margin-top: 0.5rem }
button.try { justify-self: end; min-height: 2.6rem; margin-top: 0.4rem; padding-inline: 1.2rem }

@media (prefers-reduced-motion: no-preference) {
  .right > :global(svg) { animation: found 0.6s ease-out }
}

@keyframes found {
  from { transform: scale(0) rotate(-140deg) }
  65% { transform: scale(1.9) }
}
