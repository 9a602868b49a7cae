footer { display: grid; grid-template-columns: 1fr 1fr; gap: 8px; margin-top: auto; }
footer :global(button) { min-height: 44px; }
