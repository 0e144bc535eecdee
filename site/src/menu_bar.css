.menu-bar { display: flex; flex-wrap: wrap; align-items: center; gap: 0.25rem }

.example { display: grid; padding-block: 0.25rem; line-height: 1.3 }
.example small { color: var(--muted-foreground) }
