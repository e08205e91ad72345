.good { font-size: 1.05rem; font-weight: 600 }
.rate { display: grid; line-height: 1.25 }
.rate > strong { font: 700 1.2rem var(--font-heading) }
