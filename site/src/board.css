#board {
  display: block;
  width: 100%;
  max-width: max(30rem, 100dvh - 11rem);
  margin: 0 auto;
  cursor: crosshair;
  touch-action: none;
  user-select: none;
}

#board:focus:not(:focus-visible) { outline: none }

/* Shapes come and go under the pointer, so only the board itself hears it. */
#board :global(*) { pointer-events: none }

.footprint { fill: var(--foreground); opacity: 0.08 }
.cursor { fill: none; stroke: var(--foreground); stroke-width: 1.5 }
