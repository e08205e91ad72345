.done > span { color: var(--muted-foreground); text-decoration: line-through }
.list:empty { display: none }
