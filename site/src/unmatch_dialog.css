b { font: 600 1.05rem/1.3 var(--font-book) }
small { display: block; color: var(--muted-foreground) }
span { min-width: 0; overflow-wrap: anywhere }
