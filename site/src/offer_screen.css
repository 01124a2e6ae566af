.terms, .goods { display: grid; grid-template-columns: auto 1fr; align-items: baseline; gap: 0.4rem 1rem }
.terms { margin: 0 }
dt { color: var(--muted-foreground) }
dd { margin: 0 }
.terms dd { font-weight: 600; text-align: end; overflow-wrap: anywhere }
.goods dd { white-space: pre-line; overflow-wrap: anywhere }
p { margin: 0; max-width: none; overflow-wrap: anywhere }

.buttons { display: grid; gap: 0.5rem }
.buttons :global(button) { width: 100% }
.buttons :global(form) { margin-top: 0.75rem }
