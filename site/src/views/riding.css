.riding {
  position: fixed;
  inset: 0;
  display: grid;
  grid-template: "top top top" auto "coach coach coach" 1fr "cross progress pedal" auto / 228px minmax(0, 1fr) 228px;
  align-items: end;
  gap: 12px 24px;
  padding: 16px;
  touch-action: none;
  -webkit-user-select: none;
  user-select: none;
}

.top { grid-area: top; align-self: start; display: grid; grid-template-columns: minmax(0, 1fr); gap: 8px; }
.order { justify-self: center; margin: 0; padding: 4px 14px; text-align: center; text-wrap: balance; }
.order b { color: var(--red); }

.tools { grid-area: top; place-self: start center; display: flex; gap: 8px; }
.tools button { width: 44px; height: 44px; border-radius: 50%; color: var(--ink); background: var(--paper); }

.progress { grid-area: progress; justify-self: center; width: min(100%, 760px); padding: 10px 14px; }
.progress p { display: flex; justify-content: space-between; margin: 0; font-variant-numeric: tabular-nums; }
.route { width: 100%; height: 45px; margin-top: 6px; }
.late { color: var(--red); }

@media (max-width: 760px) {
  .riding {
    grid-template: "top top" auto "coach coach" 1fr "progress progress" auto "cross pedal" auto / 2fr 1fr;
    gap: 8px 12px;
    padding: 8px 8px 14px;
  }
}

@media (max-width: 840px) and (min-height: 521px), (max-width: 540px) {
  .tools { grid-area: coach; place-self: start end; margin-top: 60px; }
}

@media (max-height: 520px) {
  .riding {
    grid-template: "top top top" auto ". coach coach" 1fr "cross progress pedal" auto / auto minmax(0, 1fr) 120px;
    gap: 8px;
    padding: 8px;
  }
}

@media (max-width: 760px), (max-height: 520px) {
  .progress { padding: 4px 10px 6px; font-size: 0.8rem; }
  .order { padding: 2px 8px; font-size: 0.8rem; line-height: 1.25; }
  .route { height: 24px; margin-top: 0; }
}
