/* The buttons stay in sight while the reminder scrolls. Their bar takes in the dialog's padding. */
footer {
  position: sticky;
  bottom: -24px;
  margin: 12px -24px -24px;
  padding: 12px 24px 24px;
  background: var(--paper);
}

@media (max-width: 399px), (max-height: 520px) {
  footer { padding: 8px 12px 12px; }
}
