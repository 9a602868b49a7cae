ul { display: flex; flex-wrap: wrap; gap: 4px 14px; margin: 0; padding: 0; }
li { display: flex; align-items: center; gap: 5px; margin: 0; color: var(--faint-ink); font-size: 0.8rem; }
span { width: 14px; height: 10px; border-radius: 3px; }

@media (forced-colors: active) {
  span { outline: 1px solid CanvasText; }
}
