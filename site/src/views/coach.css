/* riding.css saves room for two lines of it, as `--coach-height` and `--below-roomy-coach`. */
.coach {
  grid-area: coach;
  margin: var(--row-gap) 0 0;
  padding: 8px 20px;
  border-radius: 22px;
  color: var(--paper);
  background: #3b2a20d9;
  font: 1.2rem/1.3 var(--font-heading);
}

:global(.compact) .coach { padding: 5px 12px; font-size: 0.95rem; }
