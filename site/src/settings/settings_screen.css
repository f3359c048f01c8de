.months { display: grid; grid-template-columns: repeat(auto-fill, minmax(7.5rem, 1fr)); gap: 0.4rem }
.method { display: block; margin: 0 }
.method dt { color: var(--foreground); font-weight: 600 }
.method dd { margin: 0.15rem 0 1rem; color: var(--muted-foreground) }
