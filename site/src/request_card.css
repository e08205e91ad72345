.asked { display: grid; gap: 0.1rem; padding: 0.6rem 0.9rem; border-radius: var(--radius); background: var(--muted) }
.badge { max-width: 100%; white-space: normal }
