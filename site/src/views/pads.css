.cross, .pedal { --pad-height: 50px; --between-pads: 6px; }

.cross {
  grid-area: cross;
  display: grid;
  grid-template: "back up forward" var(--pad-height) "back down forward" var(--pad-height) / 1fr 1fr 1fr;
  gap: var(--between-pads);
}

.pad {
  display: flex;
  flex-direction: column;
  align-items: center;
  justify-content: center;
  gap: 2px;
  padding: 2px 8px;
  border-radius: 14px;
  color: var(--ink);
  background: var(--paper);
  box-shadow: 0 3px 0 #3b2a2055;
  font-size: 0.78rem;
  line-height: 1.15;
  text-align: center;
  white-space: normal;
  touch-action: none;
}

.pad.held { background: var(--butter); box-shadow: none; translate: 0 3px; }
.pad:focus-visible { outline: none; }

.lean_back { grid-area: back; }
.lean_forward { grid-area: forward; }
.steer_up { grid-area: up; }
.steer_down { grid-area: down; }

.pedal {
  grid-area: pedal;
  justify-self: end;
  width: min(100%, var(--pads-width));
  height: calc(2 * var(--pad-height) + var(--between-pads));
}

.pedal strong { font: bold 1.5rem var(--font-heading); }

/* These two grids have the pads in one row. */
:global(:is(.one_row, .squeezed)) .cross {
  --steer-width: minmax(var(--button-size), 7fr);
  grid-template: "back up down forward" var(--pad-height) / 8fr var(--steer-width) var(--steer-width) 8fr;
  gap: 4px;
}

:global(:is(.one_row, .squeezed)) .pad { padding: 0 2px; font-size: 0.62rem; }
:global(:is(.one_row, .squeezed)) .pedal { height: var(--pad-height); }
:global(:is(.one_row, .squeezed)) .pedal strong { font-size: min(1.5rem, 3vw + 0.4rem); }

@media (forced-colors: active) {
  .pad.held { outline: 4px solid Highlight; outline-offset: -4px; }
}
