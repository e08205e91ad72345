.basis { color: var(--muted-foreground); font-size: 0.85rem; font-weight: normal }
.basis.estimate { display: inline-block; padding: 0 0.5rem; border: 1px dashed; border-radius: 0.7rem; color: var(--estimate) }
.sparkline { display: inline-block; width: 5.5rem; height: 1.65rem; vertical-align: middle }
.sparkline polyline { fill: none; stroke: var(--primary-text); stroke-width: 2; stroke-linecap: round; stroke-linejoin: round }
