.moves { display: grid; gap: 0.5rem; padding: 0; list-style: none }
.moves:empty { display: none }
.moves > li { display: grid; gap: 0.1rem; justify-self: start; max-width: 88%; padding: 0.6rem 0.9rem; border-radius: 1rem 1rem 1rem 0.25rem; background: var(--muted); overflow-wrap: anywhere }
.moves > .mine { justify-self: end; border-radius: 1rem 1rem 0.25rem 1rem; background: color-mix(in srgb, var(--primary) 13%, transparent) }
.replaced > strong { color: var(--muted-foreground); font-weight: normal; text-decoration: line-through }
.row > .badge { max-width: 100%; white-space: normal }
