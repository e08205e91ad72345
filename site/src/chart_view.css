.chart { display: grid; gap: 0.75rem; margin: 0; font-size: 0.85rem }
.plot, .dates { margin-inline: 2.75rem 0.5rem }
.plot { position: relative; height: clamp(13rem, 38vh, 21rem); margin-block-start: 0.5rem }
.plot > svg { position: absolute; inset: 0; width: 100%; height: 100%; overflow: visible }
polyline { fill: none; stroke-width: 2.5; stroke-linejoin: round; vector-effect: non-scaling-stroke }
.direct { stroke: var(--primary-text) }
.estimated { stroke: var(--estimate); stroke-dasharray: 6 5 }
.tick { position: absolute; inset-inline: 0; border-top: 1px solid var(--border); color: var(--muted-foreground) }
.tick > span { position: absolute; right: calc(100% + 0.6rem); translate: 0 -50% }
.dot, .key-trade { width: 0.7rem; height: 0.7rem; border: 2px solid var(--foreground); border-radius: 50%; background: var(--card) }
.dot { position: absolute; translate: -50% -50% }
.dot::after { content: ""; position: absolute; inset: -0.5rem }
.dot:is(:hover, :focus) { background: var(--foreground) }
.off-scale, .off-scale:is(:hover, :focus) { width: 0; height: 0; border: 0.45rem solid transparent; border-top: 0; border-bottom: 0.8rem solid var(--foreground); border-radius: 0; background: none }
.off-scale::after { inset: -0.5rem -0.9rem -1.2rem }
.figure { position: absolute; translate: 0.6rem -50%; padding-inline: 0.15rem; background: var(--card); font-weight: 600; line-height: 1.2; pointer-events: none }
.figure.on-left { translate: calc(-100% - 0.6rem) -50% }
.figure.under { translate: -50% -50%; background: none }
.dates { display: flex; justify-content: space-between; gap: 0.5rem }
.legend { display: flex; flex-wrap: wrap; justify-content: center; gap: 0.25rem 1.25rem; margin: 0; padding: 0; list-style: none }
.legend > li { display: flex; align-items: center; gap: 0.4rem }
.key-direct { width: 1.4rem; border-top: 3px solid var(--primary-text) }
.key-estimated { width: 1.4rem; border-top: 3px dashed var(--estimate) }
