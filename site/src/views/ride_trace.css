figure { grid-column: 1 / -1; margin: 0; }
.trace { width: 100%; }
figcaption { display: flex; flex-wrap: wrap; justify-content: space-between; gap: 4px 20px; margin-top: 6px; }
.breaks { flex-basis: 100%; margin: 0; color: var(--faint-ink); font-size: 0.8rem; }

/* The trace is drawn for paper, so it brings its own to a high-contrast theme. */
@media (forced-colors: active) {
  .trace { forced-color-adjust: none; outline: 4px solid var(--paper); background: var(--paper); }
}
