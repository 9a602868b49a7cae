.celebration { grid-column: 1 / -1; overflow: hidden; border-radius: 12px; background: var(--butter); }
.cheering { width: 100%; height: min(120px, 24vw); }
p { margin: 0; padding: 6px 10px; font: 1.05rem/1.3 var(--font-heading); text-align: center; text-wrap: balance; }
b { color: var(--red); font-size: 1.25rem; }
