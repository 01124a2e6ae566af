@import "stet/look";

/* Batik's indigo, with chili red kept for the discounts that have been checked. */
@palette { color: #2f3f9e; gray: warm }

:root {
  --radius: 0.7rem;
  --sale-fill: #c62f1c;
  --sale-text: light-dark(#b92a18, #ff9482);
  --lowest: light-dark(#0b7a55, #52d3a2);
}

.account { --gap: 0.5rem; color: inherit; text-decoration: none }
.short-form { max-width: 30rem }

.with-side { display: grid; grid-template-columns: minmax(0, 1fr); align-items: start; gap: 1rem }
@media (min-width: 56rem) {
  .with-side { grid-template-columns: minmax(0, 1fr) 20rem }
  .with-side.side-first { grid-template-columns: 20rem minmax(0, 1fr) }
}

.art {
  display: grid;
  flex: none;
  place-items: center;
  min-width: var(--art-size);
  min-height: var(--art-size);
  color: color-mix(in oklab, var(--dye) 45%, var(--foreground));
  background: url(./src/kawung.svg) center / 40px color-mix(in oklab, var(--dye) 30%, var(--card));
}
.art svg { width: calc(var(--art-size) * 0.48); height: auto; stroke-width: 1.4 }
.art-food { --dye: #e09a12 }
.art-fashion { --dye: #d9485f }
.art-electronics { --dye: #3f7fe0 }
.art-home { --dye: #1aa57a }
.art-gifts { --dye: #a356cf }

.row-title { --art-size: 2.1rem; display: flex; align-items: center; gap: 0.6rem; padding-block: 0.2rem; white-space: normal; overflow-wrap: anywhere }
.row-title .art { border-radius: 0.5rem; background-image: none }

.tick { display: flex; align-items: center; gap: 0.75rem }
.tick > input { flex: none }
.batch-bar {
  position: sticky;
  bottom: 0;
  z-index: 2;
  display: flex;
  flex-wrap: wrap;
  align-items: start;
  gap: 0.5rem;
  padding-block: 0.6rem;
  border-top: 1px solid var(--border);
  background: var(--background);
}
/* On a phone, the nav is at the bottom. */
@media (max-width: 48rem) { .batch-bar { bottom: calc(var(--look-bars) - 3.25rem) } }

.flags { display: flex; flex-wrap: wrap; gap: 0.25rem }
.flags .badge { max-width: min(100%, 13rem); height: auto; white-space: normal }

.price-tag { display: flex; flex-wrap: wrap; align-items: center; gap: 0 0.5rem; margin: 0.3rem 0 0 }
.price-tag strong { font-size: 1.25em; font-weight: 700 }
.price-tag:has(.discount) strong { color: var(--sale-text) }
.price-tag small { flex-basis: 100%; color: var(--muted-foreground) }
.discount {
  padding: 0.1em 0.5em;
  border-radius: 0.35em;
  color: #fff;
  background: var(--sale-fill);
  font-size: 0.85em;
  font-weight: 700;
  white-space: nowrap;
}
.new-listing {
  padding: 0.05em 0.45em;
  border: 1px solid var(--muted-foreground);
  border-radius: 0.35em;
  font-size: 0.8rem;
  font-weight: 600;
  white-space: nowrap;
}

/* This is above the link that covers a card. */
.campaign-link { position: relative; display: flex; align-items: center; gap: 0.35rem; width: fit-content; font-size: 0.85rem; font-weight: 600; text-decoration: none }
.campaign-link svg { flex: none }

.steps { display: grid; gap: 1.25rem; align-content: start; margin: 0; padding-inline-start: 1.5rem }
.steps li::marker { color: var(--primary-text); font-weight: 700 }
.steps strong { display: block }

.sign-in { width: 100%; max-width: 24rem; margin-inline: auto }
.signed-out { visibility: hidden }
.sign-in-again, .sign-in-dialog { width: 26rem; border: 0; background: none; box-shadow: none }
.sign-in-again[open] { display: grid; gap: 1rem }
.sign-in-again > .row { order: -1 }
.sign-in-again::backdrop { background: var(--background) }
fieldset[name=code] { display: contents }
