@import "stet/look";

/* Cocoa, for a crew who have seen enough white and blue. The build works out the other colors. */
@palette { color: #8a4b26; gray: warm }

:root {
  --radius: 0.75rem;
  --aurora:
    radial-gradient(60% 70% at 20% 0%, #2fd6a344, transparent),
    radial-gradient(50% 80% at 80% 10%, #7a5cff3a, transparent),
    linear-gradient(#071226, #10294a);
  --estimate: light-dark(#0b6b74, #62d3dc);
  --font-heading: "Iowan Old Style", "Palatino Linotype", Palatino, Georgia, "Liberation Serif", serif;
}

h1 { font-size: 2rem }
.brand { flex: none; font-family: var(--font-heading); font-size: 1.15rem }
.brand img { width: 1.6rem; height: 1.6rem }
.me { display: flex; align-items: center; gap: 0.5rem; min-width: 0; margin-inline-start: auto; color: inherit; text-decoration: none }
.me > .wide-only { overflow: hidden; text-overflow: ellipsis; white-space: nowrap }
.alert, article.card { overflow-wrap: anywhere }
.short-form { max-width: 30rem }
article.card > * { margin-block: 0 }

/* On a tablet the bar has room for the links, but not for the names beside them. */
@media (48rem <= width < 66rem) { .brand > span, .me > .wide-only { display: none } }

/* The sign-in form stands under an aurora. */
.night {
  display: grid;
  place-items: center;
  min-height: 100dvh;
  padding: 1rem;
  background: var(--aurora);
}

.sign-in { width: 100%; max-width: 26rem; margin-inline: auto }
.sign-in h1 { font-size: 1.7rem }
.signed-out { visibility: hidden }
.sign-in-again { width: 28rem; border: 0; background: none; box-shadow: none }
.sign-in-again[open] { display: grid; gap: 1rem }
.sign-in-again > .row { order: -1 }
.sign-in-again::backdrop { background: var(--background) }

/* Cards in a grid, and the pictures of goods. */
.tiles { display: grid; grid-template-columns: repeat(auto-fill, minmax(min(100%, 20rem), 1fr)); gap: 1rem; padding: 0; list-style: none }
.tiles:empty { display: none }
.two-up { display: grid; grid-template-columns: 1fr 1fr; gap: 0.75rem }
.picture { display: grid; place-items: center; flex: none; width: 3rem; height: 3rem; border-radius: 50%; background: var(--muted); font-size: 1.6rem }

/* A row of goods to choose from, which scrolls sideways on a phone. */
.chips { display: flex; flex-wrap: wrap; gap: 0.4rem }
.chips > button { flex: none; border-radius: 2rem }
.chips > [aria-pressed=true] { background: var(--foreground); color: var(--background) }
@media (width < 40rem) { .chips { flex-wrap: nowrap; overflow-x: auto; padding-block: 0.25rem } }

.amount-of { display: grid; grid-template-columns: 6rem 1fr; gap: 0.5rem }
.amount-of :is(input, select) { width: 100% }

/* A main column with a narrower one beside it. They stack on a small screen. */
.with-aside { display: grid; grid-template-columns: minmax(0, 1fr); gap: 1.5rem; align-items: start }
@media (width >= 56rem) {
  .with-aside { grid-template-columns: minmax(0, 1fr) 21rem }
  .with-aside.aside-first { grid-template-columns: 23rem minmax(0, 1fr) }
}

/* Whatever is waiting on this person. */
.to-do { min-width: 1.25rem; padding-inline: 0.35rem; border-radius: 1rem; background: var(--primary); color: var(--primary-foreground); font-size: 0.75rem; font-weight: 700; line-height: 1.25rem; text-align: center }
@media (width < 48rem) {
  a:has(> .to-do) { position: relative }
  .to-do { position: absolute; top: 0.15rem; left: calc(50% + 0.45rem) }
}
.button.attention { background: color-mix(in srgb, #f5b83d 35%, var(--card)) }
