.book {
  position: relative;
  place-self: start end;
  display: grid;
  grid-template-columns: minmax(0, 1fr);
  gap: 10px;
  width: min(800px, 100% - 16px);
  margin: max(8px, 50dvh - 330px) max(8px, min(3vw, 50vw - 400px)) 8px 0;
  padding: 20px 24px;
  box-shadow: 0 12px 40px #3b2a2044;
}

header { display: flex; align-items: center; justify-content: space-between; gap: 8px; }
h1, h2, p, ul, li { margin: 0; }
h1 { color: var(--red); font-size: clamp(1.4rem, 6vw, 2.2rem); line-height: 1; outline: none; }
button { min-height: 44px; white-space: nowrap; }

.week { display: grid; gap: 8px; }
.summary { display: flex; justify-content: space-between; align-items: baseline; }
.takings { font: bold 1.15rem var(--font-heading); }
.small-print { color: var(--faint-ink); font-size: 0.8rem; }
.closed { padding: 48px 12px; font: italic 1.2rem/1.4 var(--font-heading); text-align: center; }

.orders {
  display: grid;
  grid-template-columns: repeat(auto-fit, minmax(min(320px, 100%), 1fr));
  gap: 8px;
  padding: 0;
}

.order-card {
  display: grid;
  grid-template: "day ride" "road ride" "terms terms" 1fr "map map" "pay pay" / minmax(0, 1fr) auto;
  align-items: start;
  gap: 2px 8px;
  padding: 8px 10px 8px 12px;
  border: 2px solid var(--parchment);
  border-radius: 14px;
  background: white;
}

.order-card:hover, .order-card:focus-within { border-color: #f0b81e; }
.order-card h2 { grid-area: day; font-size: 1.1rem; line-height: 1.3; }
.order-card i { color: var(--red); font-weight: normal; }
.order-card button { grid-area: ride; min-width: 68px; color: var(--ink); background: var(--butter); font-weight: bold; }
.road { grid-area: road; color: var(--faint-ink); font-size: 0.8rem; }
.terms { grid-area: terms; font-size: 0.85rem; }
.map { grid-area: map; width: 100%; height: 18px; margin: 2px 0; }
.pay { grid-area: pay; display: flex; align-items: center; gap: 10px; min-height: 22px; font-size: 0.85rem; }

.stamp {
  margin-left: auto;
  padding: 0 7px;
  border: 2px solid;
  border-radius: 5px;
  color: #2f7040;
  font: bold 0.8rem/1.3 var(--font-heading);
  letter-spacing: 0.08em;
  text-transform: uppercase;
  rotate: -5deg;
}

@media (max-width: 760px) {
  .book { gap: 6px; margin-top: 8px; padding: 10px; }
  .order-card { padding: 5px 6px 4px 8px; }
  .terms { font-size: 0.8rem; }
  .map { height: 15px; }
}
