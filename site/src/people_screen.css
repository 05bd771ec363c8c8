.people { display: flex; flex-wrap: wrap; align-items: start; gap: 2rem }
form { flex: 1 1 17rem }
ul { flex: 4 1 32rem; margin: 0; overflow-wrap: anywhere }
li > button:not(:hover) { background: none; color: var(--muted-foreground) }
