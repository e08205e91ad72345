.rate-note { display: flex; align-items: start; justify-content: space-between; gap: 0.5rem }
.rate-note > div { display: grid; justify-items: start; gap: 0.1rem }
.rate-note > .badge { flex: none }
