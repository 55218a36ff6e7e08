.chosen { display: grid; grid-template-columns: max-content minmax(0, 1fr); gap: .25rem 1rem; align-items: baseline; margin: 0 }
dt { color: var(--muted-foreground) }
dd { margin: 0; font-family: var(--font-book); font-size: 1.05rem; overflow-wrap: anywhere }
