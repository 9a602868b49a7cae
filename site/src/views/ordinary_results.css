ul, li { margin: 0; padding: 0; }
.rosettes li { display: flex; align-items: center; gap: 8px; min-height: 26px; color: var(--faint-ink); }
.rosettes span { display: flex; font-size: 1.2rem; }
.rosettes .won { color: var(--ink); font-weight: bold; }
