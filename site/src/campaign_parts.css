.announcements { display: grid; grid-template-columns: repeat(auto-fit, minmax(min(100%, 22rem), 1fr)); gap: 0.75rem; padding: 0; list-style: none }
li { position: relative; display: flex; align-items: center; gap: 0.9rem; margin: 0; padding: 0.75rem 1rem }
li:hover, li:focus-within { border-color: var(--primary-text) }
li > :global(svg) { flex: none; width: 1.6rem; height: 1.6rem; color: var(--sale-text) }
li > div { display: grid; overflow-wrap: anywhere }
li a { color: inherit; font-weight: 700; text-decoration: none }
li a::after { content: ""; position: absolute; inset: 0 }
