@import "stet/look";

/* Batik's indigo, with chili red kept for the discounts that have been checked. */
@palette { color: #2f3f9e; gray: warm }

:root {
  --radius: 0.7rem;
  --sale-fill: #c62f1c;
  --sale-text: light-dark(#b92a18, #ff9482);
  --lowest: light-dark(#0b7a55, #52d3a2);
}

.account { --gap: 0.5rem; color: inherit; text-decoration: none }
.short-form { max-width: 30rem }

.steps { display: grid; gap: 1.25rem; align-content: start; margin: 0; padding-inline-start: 1.5rem }
.steps li::marker { color: var(--primary-text); font-weight: 700 }
.steps strong { display: block }

.sign-in { width: 100%; max-width: 24rem; margin-inline: auto }
.signed-out { visibility: hidden }
.sign-in-again { width: 26rem; border: 0; background: none; box-shadow: none }
.sign-in-again[open] { display: grid; gap: 1rem }
.sign-in-again > .row { order: -1 }
.sign-in-again::backdrop { background: var(--background) }
fieldset[name=code] { display: contents }
