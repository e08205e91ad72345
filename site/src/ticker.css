.ticker { display: flex; overflow-x: auto; margin-block-end: 1.75rem; padding-block: 1.1rem; border-radius: calc(var(--radius) * 1.5); background: var(--aurora); color: var(--foreground) }
.ticker > a { flex: 1 0 auto; padding-inline: 1.25rem; color: inherit; text-decoration: none }
.ticker > a:hover strong { text-decoration: underline }
.ticker strong { font: 700 1.35rem / 1.2 var(--font-heading) }
.lead { display: flex; align-items: center; gap: 0.75rem }
.lead > div { display: grid }
.lead > span { font-size: 2.4rem }
.quote { display: grid; justify-items: start; align-content: start; border-inline-start: 1px solid #ffffff26 }
@media (width < 40rem) {
  .ticker > a { padding-inline: 0.9rem }
  .ticker strong { font-size: 1.1rem }
  .lead { max-width: 7.5rem }
  .lead > span { display: none }
}
