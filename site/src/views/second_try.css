.second-try {
  place-self: start;
  min-height: var(--button-size);
  margin: 0;
  padding: 0 12px;
  border-radius: 22px;
  font: bold 1rem var(--font-heading);
}

/* It has one of these five spots, which layout.stet picks. riding.css saves the room for it. */
:global(.try-centered) .second-try {
  grid-area: coach;
  justify-self: center;
  margin-top: var(--below-roomy-coach);
  padding: 0 20px;
  font-size: 1.3rem;
  translate: max(0px, var(--past-rider) - 50vw + 50%);
}

/* This is below the tools. */
:global(.try-between_gauges) .second-try {
  grid-area: top;
  justify-self: center;
  margin-top: calc(var(--button-size) + var(--row-gap));
}

:global(.try-above_rider) .second-try { grid-area: coach; margin-top: var(--below-coach); }

:global(.try-ahead_of_rider) .second-try {
  grid-area: coach;
  margin: var(--below-coach) 0 0 calc(var(--past-rider) - var(--edge));
}

:global(.try-below_jar) .second-try { grid-area: terms / coach / coach; margin-top: var(--row-gap); }

:global(.bare-try) .second-try { padding: 0 10px; font-size: 0.9rem; }
:global(.bare-try) .second-try > :global(*) { display: none; }

p { display: flex; align-items: center; gap: 8px; background: var(--butter); }

/* A wash over the scene softens the jump, and is soon gone, since she rides straight on. */
p::before {
  content: "";
  position: fixed;
  inset: 0;
  z-index: -1;
  background: radial-gradient(#fffaee66, #fffaee);
  opacity: 0;
  animation: clear-up 0.7s ease-out;
}

@keyframes clear-up { from { opacity: 1; } }
