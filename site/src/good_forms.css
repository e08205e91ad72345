.pictures { display: grid; grid-template-columns: repeat(auto-fill, minmax(2.75rem, 1fr)); gap: 0.25rem }
.pictures label { position: relative; display: flex; align-items: center; justify-content: center; height: 2.75rem; border-radius: 0.6rem; font-size: 1.4rem }
.pictures input { position: absolute; inset: 0; width: 100%; height: 100%; margin: 0; opacity: 0; cursor: pointer }
.pictures label:has(:checked) { background: var(--accent); box-shadow: inset 0 0 0 2px var(--primary) }
.pictures label:has(:focus-visible) { outline: 2px solid var(--ring) }
