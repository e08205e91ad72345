.rate-note { display: flex; flex-wrap: wrap; align-items: center; justify-content: space-between; gap: 0.25rem 0.5rem }
.rate-note > a { width: 100%; color: inherit; text-decoration-color: var(--border) }
