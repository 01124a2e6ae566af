.banner {
  display: grid;
  gap: 0.5rem;
  padding: clamp(1.25rem, 3.5vw, 2.25rem);
  border-radius: calc(var(--radius) * 1.5);
  color: #fff;
  background: linear-gradient(100deg, #1e2870 45%, #1e287000), url(./kawung.svg) 0 0 / 64px, #3446ad;
}
h1 { margin: 0; font-size: clamp(1.5rem, 3.5vw, 2.3rem); color: inherit; overflow-wrap: anywhere }
.banner :global(p) { margin: 0; max-width: 34rem; color: #dfe3ff }

.filters { display: flex; flex-wrap: wrap; gap: 0.75rem }
.filters input { flex: 1 1 15rem }
select { width: auto }

.categories { display: flex; gap: 0.4rem; overflow-x: auto }
.categories button { flex: none; border-radius: 2rem }
.categories [aria-pressed=true] { color: var(--primary-foreground); background: var(--primary) }
