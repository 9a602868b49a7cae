.cross {
  grid-area: cross;
  display: grid;
  grid-template: "back up forward" 50px "back down forward" 50px / 1fr 1fr 1fr;
  gap: 6px;
}

.pad {
  display: flex;
  flex-direction: column;
  align-items: center;
  justify-content: center;
  gap: 2px;
  padding: 2px 8px;
  border-radius: 14px;
  color: var(--ink);
  background: var(--paper);
  box-shadow: 0 3px 0 #3b2a2055;
  font-size: 0.78rem;
  line-height: 1.15;
  text-align: center;
  white-space: normal;
  touch-action: none;
}

.pad.held { background: var(--butter); box-shadow: none; translate: 0 3px; }
.pad:focus-visible { outline: none; }

.lean_back { grid-area: back; }
.lean_forward { grid-area: forward; }
.steer_up { grid-area: up; }
.steer_down { grid-area: down; }

.pedal { grid-area: pedal; justify-self: end; width: min(100%, 228px); height: 106px; }
.pedal strong { font: bold 1.5rem var(--font-heading); }

@media (max-height: 520px) {
  .cross { grid-template: "back up down forward" 50px / 8fr minmax(44px, 7fr) minmax(44px, 7fr) 8fr; gap: 4px; }
  .pad { padding: 0 2px; font-size: 0.62rem; }
  .pedal { height: 50px; }
  .pedal strong { font-size: min(1.5rem, 3vw + 0.4rem); }
}

@media (forced-colors: active) {
  .pad.held { outline: 4px solid Highlight; outline-offset: -4px; }
}
