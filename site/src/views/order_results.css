.terms { display: grid; grid-template-columns: 1fr auto auto; align-items: center; gap: 8px; margin: 0 0 6px; }
.terms :is(dt, dd) { margin: 0; color: var(--ink); font-size: 0.85rem; font-weight: normal; }
.terms .brought { font-weight: bold; text-align: end; }
.terms .verdict { display: flex; align-items: center; gap: 2px; color: var(--red); font-weight: bold; }
.terms .met { color: #2f7040; }
