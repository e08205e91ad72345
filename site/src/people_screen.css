.who { flex: 1 1 14rem }
.who > span { display: flex; flex-wrap: wrap; align-items: center; gap: 0 0.4rem }
.invitation-link { display: block; padding: 0.75rem; font-size: 1rem; overflow-wrap: anywhere; user-select: all }
