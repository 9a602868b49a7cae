.riding {
  --row-gap: 12px;
  --between-gauges: 8px;
  position: fixed;
  inset: 0;
  display: grid;
  grid-template:
    "top top top" auto
    "terms terms terms" auto
    "coach coach coach" minmax(0, 1fr)
    "cross progress pedal" auto / 228px minmax(0, 1fr) 228px;
  align-items: end;
  gap: 0 24px;
  padding: 16px;
  touch-action: none;
  -webkit-user-select: none;
  user-select: none;
}

/* Its margin saves room for what comes and goes above the rider, so the scene never has to jump. */
.clearing { grid-area: coach; align-self: stretch; margin-top: 60px; }

.order { grid-area: terms; margin: 8px 0 0; padding: 4px 14px; }
.order b { color: var(--red); }

.tools { grid-area: top; place-self: start center; display: flex; gap: 8px; }
.tools :global(button) { width: 44px; height: 44px; border-radius: 50%; color: var(--ink); background: var(--paper); }

.progress { grid-area: progress; justify-self: center; width: min(100%, 760px); padding: 10px 14px; }
.route { width: 100%; height: 45px; margin-top: 6px; }
.late { color: var(--red); }

.progress p {
  display: flex;
  flex-wrap: wrap;
  justify-content: space-between;
  margin: 0;
  font-variant-numeric: tabular-nums;
}

@media (max-width: 840px) {
  .progress { font-size: 0.8rem; }
}

/* On a narrow screen the map goes above the pads. */
@media (max-width: 760px) {
  .riding {
    grid-template:
      "top top" auto
      "terms terms" auto
      "coach coach" minmax(0, 1fr)
      "progress progress" auto
      "cross pedal" auto / 2fr 1fr;
    column-gap: 12px;
    padding: 8px 8px 14px;
  }

  .progress { margin-bottom: 8px; }
}

@media (max-width: 760px), (max-height: 520px) {
  .riding { --row-gap: 8px; }
  .progress { padding: 4px 10px 6px; font-size: 0.8rem; }
  .order { padding: 2px 8px; font-size: 0.8rem; line-height: 1.25; }
  .route { height: 24px; margin-top: 0; }
}

@media (max-height: 520px) {
  .riding { grid-template-columns: 5fr 2fr; column-gap: 8px; padding: 8px; }
}

/* An upright screen has the rider below the coach, and below the second try too if there's room. */
@media (aspect-ratio < 1) and (max-width: 840px) {
  .tools { grid-area: coach; place-self: start end; margin-top: 68px; }
}

@media (aspect-ratio < 1) and (max-width: 760px) and (min-height: 640px) {
  .clearing { margin-top: 112px; }
}

/* On its side, a screen has her just below the gauges, with the terms and the coach ahead of her. */
@media (aspect-ratio >= 1) {
  .riding { --between-gauges: 112px; }
  .clearing { grid-row-start: terms; margin-top: 52px; }
}

@media (aspect-ratio >= 1) and (min-width: 761px) and (min-height: 521px) {
  .riding { --between-gauges: 176px; }
  .clearing { margin-top: 0; }
}

@media (aspect-ratio >= 1) and (min-width: 480px) and (max-height: 520px) {
  .riding {
    grid-template:
      "top top top" auto
      "terms terms terms" auto
      "coach coach coach" minmax(0, 1fr)
      "cross progress pedal" auto / min(40vw, 258px) minmax(0, 1fr) min(25vw - 54px, 120px);
  }

  .progress { margin-bottom: 0; padding-inline: 8px; font-size: min(0.8rem, 2.3vw); }
}
