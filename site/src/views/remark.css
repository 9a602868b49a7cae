h1 { margin: 0; color: var(--red); font-size: 1.65rem; font-style: italic; line-height: 1.15; outline: none; }
