.right { margin: 0; color: var(--right); font-weight: 600 }
button { flex: none }
