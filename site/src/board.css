.board {
  position: relative;
  overflow: hidden;
  border-radius: 14px;
  box-shadow: 0 2px 10px #3b241240;
}

/* A finger on the map aims, so there always has to be some other part of the page to scroll by. */
@media (any-pointer: coarse) {
  .board { max-width: calc((100svh - 3rem) * var(--map-ratio)); margin-inline: auto }
}

/* The land's own colors fade under a lens, so that the tint reads clearly. */
.board :global(.terrain) { transition: filter 0.35s }
.through-lens :global(.terrain) { filter: saturate(0.6) brightness(1.06) }

#map {
  position: absolute;
  inset: 0;
  width: 100%;
  cursor: crosshair;
  user-select: none;
  touch-action: pinch-zoom;
  border-radius: inherit;
  outline-offset: -3px;
}

#map:focus:not(:focus-visible) { outline: none }

/* What's under the pointer changes as a piece moves, and a click would be lost along with it. */
#map :global(*) { pointer-events: none }

/* The sun sets when a game is over. */
.board::after {
  content: "";
  position: absolute;
  inset: 0;
  background: linear-gradient(#4b2a8a8c, #ff7a3d73 13%, #ff9a3d26 22%, #4b2a8a38);
  opacity: 0;
  transition: opacity 1.5s;
  pointer-events: none;
}
.dusk::after { opacity: 1 }
.dusk #map { cursor: default; touch-action: auto }

.held {
  filter: drop-shadow(0 0 2px #fff) drop-shadow(0 0 2px #fff) drop-shadow(0 7px 3px #3b241266);
  translate: 0 -3px;
}

.held.refused { filter: grayscale(1) drop-shadow(0 0 2px #e11) drop-shadow(0 0 3px #e11) }
#map:has(.refused) { cursor: not-allowed }

@media (prefers-reduced-motion: no-preference) {
  .built :global(.stonework) { animation: set-down 0.25s ease-out }
}

@keyframes set-down { from { scale: 1.08 1.5 } }
