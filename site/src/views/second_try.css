/* On a small screen it keeps to the left, off the road ahead, and near the thumb that isn't pedaling. */
.second-try {
  grid-area: coach;
  place-self: start;
  min-height: 44px;
  margin: 68px 0 0;
  padding: 0 12px;
  border-radius: 22px;
  font: bold 1rem var(--font-heading);
}

p { display: flex; align-items: center; gap: 8px; background: var(--butter); }

/* A wash over the scene softens the jump, and is soon gone, since she rides straight on. */
p::before {
  content: "";
  position: fixed;
  inset: 0;
  z-index: -1;
  background: radial-gradient(#fffaee66, #fffaee);
  opacity: 0;
  animation: clear-up 0.7s ease-out;
}

@keyframes clear-up { from { opacity: 1; } }

/* Where there's no room for it above the rider, it goes just ahead of her. */
@media (aspect-ratio < 1) and (max-height: 639px) {
  .second-try { margin-left: calc(var(--past-rider) - 8px); }
}

@media (max-width: 399px) and (max-height: 639px) {
  .second-try { padding: 0 10px; font-size: 0.9rem; }
  .second-try > :global(*) { display: none; }
}

@media (aspect-ratio >= 1) {
  .second-try { grid-row-start: terms; margin-top: var(--row-gap); }
}

/* A wide screen has it in the middle, below the coach, or else between the gauges. */
@media (min-width: 761px) and (min-height: 521px) {
  .second-try { grid-area: top; justify-self: center; margin-top: 56px; }
}

@media (min-width: 761px) and (min-height: 640px) {
  .second-try {
    grid-area: coach;
    margin-top: 84px;
    padding: 0 20px;
    font-size: 1.3rem;
    translate: max(0px, var(--past-rider) - 50vw + 50%);
  }
}
