.words small { display: block; color: var(--muted-foreground) }
s { color: var(--muted-foreground) }
.badge { margin-inline-start: 0.5rem }
.row-link { color: var(--primary); text-decoration: underline }
