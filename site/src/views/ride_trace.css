figure { grid-column: 1 / -1; margin: 0; }
.trace { width: 100%; contain: size; }
figcaption { display: flex; flex-wrap: wrap; justify-content: space-between; gap: 4px 20px; margin-top: 6px; }
.breaks { flex-basis: 100%; margin: 0; color: var(--faint-ink); font-size: 0.8rem; }
