.item-cards {
  display: grid;
  grid-template-columns: repeat(auto-fill, minmax(15.5rem, 1fr));
  gap: 1rem;
  margin: 0;
  padding: 0;
  list-style: none;
}

.item-card {
  --art-size: 7.5rem;
  position: relative;
  display: grid;
  grid-template: auto 1fr / minmax(0, 1fr);
  overflow: hidden;
  border: 1px solid var(--border);
  border-radius: var(--radius);
  background: var(--card);
}
.item-card:hover, .item-card:focus-within { border-color: var(--primary-text) }

.about { display: flex; flex-direction: column; gap: 0.2rem; padding: 0.85rem; overflow-wrap: anywhere }
h2 { margin: 0; font-size: 1rem; line-height: 1.3 }
h2 a { color: inherit; text-decoration: none }
h2 a::after { content: ""; position: absolute; inset: 0 }

footer {
  display: flex;
  align-items: center;
  justify-content: space-between;
  gap: 0.5rem;
  margin-top: auto;
  padding-top: 0.5rem;
  color: var(--muted-foreground);
}
footer svg { flex: none; width: 3.8rem; fill: none; stroke: var(--primary-text); stroke-width: 1.5; stroke-linejoin: round }

@media (max-width: 36rem) {
  .item-card { --art-size: 5.5rem; grid-template: auto / auto minmax(0, 1fr) }
}
