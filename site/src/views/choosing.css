.choosing {
  position: relative;
  place-self: center end;
  display: grid;
  gap: 10px;
  width: min(500px, 100% - 16px);
  margin: 16px 6vw;
  padding: 26px 30px 20px;
  box-shadow: 0 12px 40px #3b2a2044;
}

h1, h2, p { margin: 0; }
h1 { font-size: clamp(2rem, 9vw, 3.2rem); line-height: 1; color: var(--red); }
h1 i { color: #b9840a; font-weight: normal; }
h2 { margin-top: 6px; font-size: 1.15rem; }
p { font-size: 0.95rem; }
.story { font: italic 1.2rem/1.3 var(--font-heading); }

.road {
  display: grid;
  grid-template-columns: 1fr auto;
  align-items: center;
  gap: 2px 8px;
  padding: 10px 14px 12px;
  border: 2px solid var(--parchment);
  border-radius: 14px;
  background: white;
  text-align: start;
}

.road:hover, .road:focus-visible { border-color: #f0b81e; background: #fff6d2; }
.road strong { font: bold 1.25rem var(--font-heading); }
.best { display: flex; align-items: center; gap: 2px; font-weight: bold; }
.best span { display: flex; font-size: 1.15rem; }
.advice { grid-column: 1 / 3; color: var(--faint-ink); }
.map { grid-column: 1 / 3; width: 100%; height: 21px; margin-top: 4px; }
.to-book { min-height: 44px; margin-top: 4px; font-size: 1rem; }

@media (max-width: 760px) {
  .choosing { place-self: start center; gap: 6px; margin: 264px 0 8px; padding: 14px; }
  p { font-size: 0.85rem; }
  .story { font-size: 1rem; }
  .road { padding: 5px 10px 8px; }
  .road strong { font-size: 1.05rem; }
  .advice { font-size: 0.8rem; }
  .map { height: 15px; margin: 0; }
}
