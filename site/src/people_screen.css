.who { flex: 1 1 14rem }
.who > span { display: flex; flex-wrap: wrap; align-items: center; gap: 0 0.4rem }
