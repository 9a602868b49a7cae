@import "stet/look";

@palette { color: #b8382e; gray: warm }

:root {
  --font-heading: Georgia, "Liberation Serif", serif;
  --radius: 12px;
  --ink: #3b2a20;
  --faint-ink: #6f5a48;
  --paper: #fffaee;
  --parchment: #f0e2bf;
  --butter: #ffd84d;
  --red: #b8382e;
}

main {
  display: grid;
  grid-template-columns: minmax(0, 1fr);
  min-height: 100dvh;
  color: var(--ink);
  background: var(--paper);
}

h1, h2, h3 { font-family: var(--font-heading); font-weight: bold; }

/* A canvas takes its pixels from its box, so its box mustn't take a size or a shape from them. */
canvas { display: block; contain: size; aspect-ratio: auto; }

.scene {
  position: fixed;
  inset: 0;
  width: 100%;
  height: 100%;
}

.panel { border-radius: 16px; background: var(--paper); box-shadow: 0 3px 0 #3b2a2033; }

/* An ordinary ride and an order each have a journey, a record and a receipt. */
.journey, .record { margin: 0; color: var(--faint-ink); }
.receipt { margin: 0; display: grid; grid-template-columns: 1fr auto; gap: 6px 0; font-variant-numeric: tabular-nums; }
.receipt :is(dt, dd) { margin: 0; color: var(--ink); font-size: 0.95rem; font-weight: normal; }
.receipt dd { text-align: end; }
.receipt .total { padding-top: 6px; border-top: 2px dashed #d9c69c; font: bold 1.5rem var(--font-heading); }

dialog { color: var(--ink); background: var(--paper); }
dialog h2 { color: var(--red); font-size: 1.6rem; }

/* The order book's four weeks share its width. */
[role="tablist"] { gap: 0; }
[role="tab"] { flex: 1; justify-content: center; gap: 3px; min-height: 44px; margin: 0; padding: 0; }

/* On a phone the first screen's panel would hide the rider, so she goes above it. */
@media (max-width: 760px) {
  .at-dairy .scene { position: absolute; height: 320px; }
}

@media (pointer: coarse) {
  .keys-only { display: none; }
}

/* A color that a view sets is the key to a picture, so a high-contrast theme leaves it alone. */
[style*="color"] { forced-color-adjust: none; }
