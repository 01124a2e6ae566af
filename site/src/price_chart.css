figure {
  --hatch: repeating-linear-gradient(135deg, #8883 0 1px, #0000 1px 6px);
  display: grid;
  grid-template-columns: auto minmax(0, 1fr);
  gap: 0.4rem 0.6rem;
  margin: 1.5rem 0 0;
  color: var(--muted-foreground);
  font-size: 0.75rem;
  white-space: nowrap;
}

.price-marks { display: flex; flex-direction: column; justify-content: space-between; line-height: 0; text-align: end }
.day-marks { position: relative; grid-column: 2; height: 1.2rem }
.day-marks span { position: absolute; translate: -50% }

.plot { position: relative; height: 15rem }
.plot > div { position: absolute; bottom: 0 }
.rule { width: 100%; border-top: 1px solid var(--border) }
.future { top: 0; right: 0; border-left: 1px solid #8885; background: var(--hatch); pointer-events: none }
.lowest { z-index: 1; margin-bottom: -2px; border-top: 3px dashed var(--lowest); pointer-events: none }
.low-mark, .key-low-mark { width: 0.9rem; height: 0.9rem; border-radius: 50%; background: var(--lowest) }
.low-mark { z-index: 2; translate: -50% 50%; box-shadow: 0 0 0 2px var(--card), 0 0 0 4px var(--lowest) }

.window {
  top: -1.3rem;
  overflow: hidden;
  border-radius: 0.4rem 0.4rem 0 0;
  color: var(--lowest);
  background: color-mix(in srgb, var(--lowest) 9%, transparent);
  font-weight: 600;
  line-height: 1.3rem;
  text-align: center;
}

.block {
  --ink: var(--primary-text);
  container-type: inline-size;
  min-width: 2px;
  border-top: 2px solid var(--ink);
  background: color-mix(in srgb, var(--ink) 16%, transparent);
}
.block.offer { --ink: var(--sale-text) }
.block:hover { background: color-mix(in srgb, var(--ink) 28%, transparent) }

/* A block is labeled only if it's wide enough. */
.block span { display: none; position: absolute; bottom: calc(100% + 3px); left: 50%; translate: -50%; color: var(--ink); font-weight: 600 }
.block.offer span { top: 2px; bottom: auto }
@container (min-width: 4.4rem) { .block span { display: block } }

figcaption { grid-column: 1 / -1; display: flex; flex-wrap: wrap; gap: 0.25rem 1.1rem }
figcaption span { display: flex; align-items: center; gap: 0.4rem }
i { width: 1.1rem }
.key-regular { border-top: 2px solid var(--primary-text) }
.key-offer { border-top: 2px solid var(--sale-text) }
.key-lowest { border-top: 3px dashed var(--lowest) }
.key-future { height: 0.8rem; border: 1px solid var(--border); background: var(--hatch) }
