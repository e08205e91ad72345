.top { align-items: start }
.headline { display: grid; justify-items: start; gap: 0.15rem }
.headline > strong { font: 700 clamp(1.6rem, 5vw, 2.25rem) / 1.15 var(--font-heading) }
