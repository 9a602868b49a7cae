/* On a small screen it keeps to the left, off the road ahead, and near the thumb that isn't pedaling. */
.second-try {
  grid-area: coach;
  place-self: start;
  min-height: 44px;
  margin: 60px 0 0;
  padding: 0 12px;
  border-radius: 22px;
  font: bold 1rem var(--font-heading);
}

p { display: flex; align-items: center; gap: 8px; background: var(--butter); }

/* A wash over the scene softens the jump, and is soon gone, since she rides straight on. */
p::before {
  content: "";
  position: fixed;
  inset: 0;
  z-index: -1;
  background: radial-gradient(#fffaee66, #fffaee);
  opacity: 0;
  animation: clear-up 0.7s ease-out;
}

@keyframes clear-up { from { opacity: 1; } }

@media (min-width: 761px) and (min-height: 640px) {
  .second-try { justify-self: center; padding: 0 20px; font-size: 1.3rem; }
}

@media (max-height: 520px) {
  .second-try { grid-area: 2 / 1; margin: 0; }
}
