/* layout.stet says which windows get each class of `.riding`, and camera.stet gives `--past-rider`. */

/* The sizes of the parts that others have to make room for. */
.riding {
  --edge: 16px;
  --row-gap: 12px;
  --spare: 8px;
  --button-size: 44px;
  --tools-width: calc(2 * var(--button-size) + var(--spare));
  --pads-width: 228px;
  /* The second try's button with its icon and its key, rounded up. */
  --second-try-width: 152px;
  /* The coach with the gap above it, rounded up. That's two compact lines, or one roomy line. */
  --coach-height: 60px;
  --below-coach: calc(var(--coach-height) + var(--spare));
  /* Two roomy lines and their gap come to 78px. */
  --below-roomy-coach: 84px;
}

.compact { --edge: 8px; --row-gap: 8px; }

/* The gauges make room for what goes between them. */
.riding { --between-gauges: var(--spare); }
.sideways.compact { --between-gauges: calc(var(--tools-width) + 2 * var(--spare)); }
.sideways.roomy { --between-gauges: calc(var(--second-try-width) + 2 * var(--row-gap)); }

.riding {
  position: fixed;
  inset: 0;
  display: grid;
  grid-template-rows: auto auto minmax(0, 1fr);
  align-items: end;
  padding: var(--edge);
  touch-action: none;
  -webkit-user-select: none;
  user-select: none;
}

/* The four grids. */
.roomy, .one_row { grid-template-areas: "top top top" "terms terms terms" "coach coach coach" "cross progress pedal"; }
.stacked, .squeezed { grid-template-areas: "top top" "terms terms" "coach coach" "progress progress" "cross pedal"; }
.roomy { grid-template-columns: var(--pads-width) minmax(0, 1fr) var(--pads-width); gap: 0 24px; }
.stacked { grid-template-columns: 2fr 1fr; gap: 0 12px; padding-bottom: 14px; }
/* The pads shrink with the window, so that the map's words still fit. */
.one_row { grid-template-columns: min(40vw, 258px) minmax(0, 1fr) min(25vw - 54px, 120px); gap: 0 8px; }
.squeezed { grid-template-columns: 5fr 2fr; gap: 0 8px; }

/* The clearing's margin saves room for what comes and goes above the rider, so the scene never has to
   jump. Upright, she's below the coach. On its side, she's level with the terms and the coach. */
.clearing { grid-area: coach; align-self: stretch; }
.riding:not(.sideways, .try-above_rider) .clearing { margin-top: var(--coach-height); }
.try-above_rider .clearing { margin-top: calc(var(--below-coach) + var(--button-size)); }
.sideways .clearing { grid-row-start: terms; }
.try-below_jar .clearing { margin-top: calc(var(--row-gap) + var(--button-size)); }

/* The terms and the coach. Where they're level with the rider, they leave the middle if they would
   reach her. */
.riding :global(.note) { place-self: start center; text-align: center; text-wrap: balance; }

.sideways :global(.note) {
  justify-self: start;
  position: relative;
  left: 50%;
  max-width: calc(50% + 50vw - var(--past-rider));
  translate: max(-50%, var(--past-rider) - 50vw);
}

.ride-terms { grid-area: terms; margin: 8px 0 0; padding: 4px 14px; }
.ride-terms b { color: var(--red); }
.compact .ride-terms { padding: 2px 8px; font-size: 0.8rem; line-height: 1.25; }

.tools { grid-area: top; place-self: start center; display: flex; gap: var(--spare); }
.tools-below-coach .tools { grid-area: coach; place-self: start end; margin-top: var(--below-coach); }

.tools :global(button) {
  width: var(--button-size);
  height: var(--button-size);
  border-radius: 50%;
  color: var(--ink);
  background: var(--paper);
}

.progress { grid-area: progress; justify-self: center; width: min(100%, 760px); padding: 10px 14px; }
.compact .progress { padding: 4px 10px 6px; }
.small-print-on-map .progress { font-size: 0.8rem; }
:is(.stacked, .squeezed) .progress { margin-bottom: var(--row-gap); }
.one_row .progress { padding-inline: 8px; font-size: min(0.8rem, 2.3vw); }

.progress p {
  display: flex;
  flex-wrap: wrap;
  justify-content: space-between;
  margin: 0;
  font-variant-numeric: tabular-nums;
}

.late { color: var(--red); }
.route { width: 100%; height: 45px; margin-top: 6px; }
.compact .route { height: 24px; margin-top: 0; }
