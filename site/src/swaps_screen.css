.done > span { color: var(--muted-foreground); text-decoration: line-through }
.list:empty { display: none }
.offer > footer > .alert { flex-basis: 100% }
