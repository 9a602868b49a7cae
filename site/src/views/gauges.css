.gauges { grid-area: top; display: flex; justify-content: space-between; gap: var(--between-gauges); }

.gauge {
  flex: 0 1 340px;
  min-width: 0;
  display: grid;
  grid-template: 1fr auto 1fr / auto minmax(0, 1fr);
  gap: 8px 14px;
  padding: 12px 16px 12px 12px;
}

.close-up { grid-row: 1 / 4; width: 96px; height: 120px; }

h2 { align-self: end; margin: 0; font-size: 1.45rem; font-weight: bold; line-height: 0.9; }

p {
  display: flex;
  flex-wrap: wrap;
  place-content: start space-between;
  column-gap: 4px;
  margin: 0;
  line-height: 1.3;
  color: var(--faint-ink);
  font-variant-numeric: tabular-nums;
  white-space: nowrap;
}

b { color: var(--red); }

.stages { display: grid; grid-template-columns: repeat(4, 1fr); gap: 3px; }
.bar { position: relative; height: 14px; border-radius: 5px; background: var(--parchment); }
.bar div { height: 100%; border-radius: inherit; background: #f0b81e; }
/* The frame stands just outside the range, so it shows even when that's a single weight. */
.wanted { position: absolute; top: -4px; bottom: -4px; outline: 2px solid #2f7040; min-width: 1px; border-radius: 2px; background: #4f8f5540; }
.bar .needle { background: #4f8f55; }
.over .needle { background: var(--red); }
.over { background: #ffe1d6; }
.limit { position: absolute; top: -5px; bottom: -5px; width: 3px; margin-left: -3px; background: var(--red); }
.over .limit { background: var(--ink); }

/* Each row has room for two lines, so a gauge keeps its height whatever it reads. */
:global(.compact) .gauge { flex-basis: 210px; grid-template-rows: 1.7rem auto 1.7rem; gap: 4px 5px; padding: 3px 8px 2px 5px; }
:global(.compact) .close-up { align-self: center; width: 48px; height: 60px; }
:global(.compact) h2 { font-size: 0.92rem; }
:global(.compact) p { font-size: 0.64rem; line-height: 1.2; }
:global(.compact) .bar { height: 9px; }

/* An upright phone has sky to spare, so the close-ups go above their gauges. */
:global(.tall-gauges) .gauge { grid-template: auto / minmax(0, 1fr); gap: 7px; padding: 8px 12px; }
:global(.tall-gauges) .close-up { grid-row: 1; justify-self: center; width: 72px; height: 86px; }
:global(.tall-gauges) h2 { font-size: min(1.05rem, 4.7vw); text-align: center; }
:global(.tall-gauges) p { font-size: min(0.8rem, 3.4vw); }

/* A high-contrast theme would wipe out these backgrounds. The green and the red stand out from both
   black and white. */
@media (forced-colors: active) {
  .bar { forced-color-adjust: none; outline: 1px solid CanvasText; background: Canvas; }
  .bar div { background: Highlight; }
  .wanted { outline-color: #4f8f55; background: none; }
  .bar .needle { background: #4f8f55; }
  .over .needle { background: #e0342a; }
  .bar .limit { background: CanvasText; }
  .over { outline: 5px solid CanvasText; outline-offset: -5px; }
}
