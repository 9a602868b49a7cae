.coach {
  grid-area: coach;
  margin: var(--row-gap) 0 0;
  padding: 8px 20px;
  border-radius: 22px;
  color: var(--paper);
  background: #3b2a20d9;
  font: 1.2rem/1.3 var(--font-heading);
}

@media (max-width: 760px), (max-height: 520px) {
  .coach { padding: 5px 12px; font-size: 0.95rem; }
}
