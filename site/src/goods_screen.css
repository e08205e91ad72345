.good-tile { display: flex; align-items: center; gap: 0.75rem; padding: 1rem }
.good-tile > hgroup { flex: 1; min-width: 0; overflow-wrap: anywhere }
.good-tile > .row { --gap: 0; flex: none }
.retired { background: none; border-style: dashed; box-shadow: none }
.retired .picture { filter: grayscale(1); opacity: 0.6 }
