h2 { display: flex; align-items: center; gap: 0.5rem }
h2 :global(svg) { color: var(--lowest) }

.sum { display: grid; grid-template-columns: repeat(auto-fit, minmax(8.5rem, 1fr)); gap: 0.75rem; margin: 0 }
dt { color: var(--muted-foreground); font-size: 0.85rem }
dd { margin: 0; font-size: 1.2rem; font-weight: 650 }

.finding { max-width: none; margin: 0 }
