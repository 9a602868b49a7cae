.gauges { display: flex; justify-content: space-between; gap: 8px; }

.gauge {
  flex: 0 1 340px;
  min-width: 0;
  display: grid;
  grid-template: 1fr auto 1fr / auto minmax(0, 1fr);
  gap: 8px 14px;
  padding: 12px 16px 12px 12px;
}

.close-up { grid-row: 1 / 4; width: 96px; height: 120px; }

h2 { align-self: end; margin: 0; font-size: 1.45rem; font-weight: bold; white-space: nowrap; }

p {
  display: flex;
  justify-content: space-between;
  margin: 0;
  color: var(--faint-ink);
  font-variant-numeric: tabular-nums;
  white-space: nowrap;
}

b { color: var(--red); }

.stages { display: grid; grid-template-columns: repeat(4, 1fr); gap: 3px; }
.bar { position: relative; height: 14px; border-radius: 5px; background: var(--parchment); }
.bar div { height: 100%; border-radius: inherit; background: #f0b81e; }
/* The frame stands just outside the range, so it shows even when that's a single weight. */
.wanted { position: absolute; top: -4px; bottom: -4px; outline: 2px solid #2f7040; min-width: 1px; border-radius: 2px; background: #4f8f5540; }
.bar .needle { background: #4f8f55; }
.over .needle { background: var(--red); }
.over { background: #ffe1d6; }
.limit { position: absolute; top: -5px; bottom: -5px; width: 3px; margin-left: -3px; background: var(--red); }
.over .limit { background: var(--ink); }

@media (max-width: 760px), (max-height: 520px) {
  .gauge { flex-basis: 210px; gap: 5px; padding: 6px 8px 6px 5px; }
  .close-up { width: 48px; height: 60px; }
  h2 { font-size: 0.92rem; }
  p { flex-wrap: wrap; font-size: 0.64rem; }
  .bar { height: 9px; }
}

/* An upright phone has sky to spare, so the close-ups go above their gauges. */
@media (max-width: 760px) and (min-height: 700px) {
  .gauge { grid-template: auto / minmax(0, 1fr); padding: 8px 12px; }
  .close-up { grid-row: 1; justify-self: center; width: 72px; height: 86px; }
  h2 { font-size: 1.05rem; text-align: center; }
  p { font-size: 0.8rem; }
}
