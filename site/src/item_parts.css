.item-header { --art-size: clamp(5rem, 14vw, 9rem); display: flex; flex-wrap: wrap; align-items: start; gap: 1rem 1.25rem }
.item-header :global(.ghost) { border: 1px solid var(--border) }
.item-header :global(.art) { border-radius: var(--radius) }
.item-header :global(.price-tag) { font-size: 1.15rem }

.about { display: grid; flex: 1 1 14rem; gap: 0.2rem; min-width: 0; overflow-wrap: anywhere }
.about > :is(h1, p) { margin: 0 }
