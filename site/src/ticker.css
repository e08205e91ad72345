.ticker { display: flex; margin-block-end: 1.75rem; padding-block: 1.1rem; border-radius: calc(var(--radius) * 1.5); background: var(--aurora); color: var(--foreground); overflow-wrap: anywhere }
.ticker > a { flex: auto; padding-inline: 1.25rem; color: inherit; text-decoration: none }
.ticker > a:hover strong { text-decoration: underline }
.ticker strong { font: 700 1.35rem / 1.2 var(--font-heading) }
.lead { display: flex; align-items: center; gap: 0.75rem }
.lead > div { display: grid }
.lead > span { flex: none; font-size: 2.4rem }
.quote { display: grid; justify-items: start; align-content: start; border-inline-start: 1px solid #ffffff26 }
.quote > small { text-wrap: balance }

/* Where there's no room for one row, the rates go two abreast under their heading. */
@media (width < 56rem) {
  .ticker { display: grid; grid-template-columns: 1fr 1fr; row-gap: 0.75rem; padding-block: 0.9rem }
  .ticker > a { padding-inline: 0.9rem }
  .ticker strong { font-size: 1.1rem }
  .lead { grid-column: 1 / -1 }
  .lead > div { display: flex; flex-wrap: wrap; align-items: baseline; column-gap: 0.4rem }
  .lead > span { display: none }
  .quote:nth-child(even) { border: 0 }
}

/* A phone has just the first two, so that the first offer is on the screen. */
@media (width < 48rem) { .quote:nth-child(n + 3 of .quote) { display: none } }
