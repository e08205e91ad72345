.offer { display: flex; flex-direction: column; gap: 0.85rem; height: 100%; padding: 1rem }
.offer.mine { border-color: var(--primary) }
.offer > header { display: flex; align-items: center; gap: 0.5rem }
.offer > header > small { flex: none; margin-inline-start: auto }
article.card.offer > footer { justify-content: start; margin-block-start: auto }
.offer > footer:empty { display: none }
.terms { display: grid; grid-template-columns: 1fr auto 1fr; align-items: center; padding: 0.75rem 0.5rem; border-radius: var(--radius); background: var(--muted); color: var(--muted-foreground) }
.half { display: grid; justify-items: center; align-self: start; color: var(--foreground); text-align: center }
.half .picture { background: none; font-size: 2.1rem }
.half strong { font: 700 1.35rem var(--font-heading) }
.note { font-style: italic }
