/* One finger can still scroll from here, but a second can't turn a tap into a pinch. */
button { touch-action: pan-y; }

/* A touch on an icon would be lost if the icon changed. */
button > :global(*) { pointer-events: none; }
