/* The map is as large as it can be without the page having to scroll. */
.page {
  --map-width: clamp(34rem, (100dvh - 12rem) * 840 / 632, 72rem);
  max-width: calc(var(--map-width) + 25rem);
  margin-inline: auto;
  padding: 0.75rem 1rem 0.5rem;
  background: none;
}

main { display: grid; grid-template-columns: minmax(0, 1fr) 22rem; align-items: start; gap: 1rem }
.land, .sidebar { display: grid; grid-template-columns: minmax(0, 1fr); gap: 0.5rem }

.lens-panel { margin: 0; padding: 0 }

@media (max-width: 56rem) {
  .page { padding-inline: 0.4rem }
  main { grid-template-columns: minmax(0, 1fr); gap: 0.5rem }
}

/* This is a window with a mouse, and not a phone or a tablet. */
@media (width >= 50rem) and (height > 30rem) and ((any-pointer: fine) or (not (pointer: coarse))) {
  /* If the page grew with the advice, a scroll bar could come and move the map. So there's room
     waiting for three lines, or six under a narrow map. It takes several herds to need more, and
     their scoreboard makes the page longer than that. */
  .page { --advice-room: 3.875rem }
  @media (width < 68rem) or (height < 40rem) { .page { --advice-room: 7.25rem } }
  .land { grid-template-rows: auto auto minmax(var(--advice-room), auto); margin-bottom: -0.375rem }

  /* Only a forecast of eight sentences or more is long enough to shrink. */
  .land > :global(.advice) { align-self: start; font-size: min(0.9rem, 290rem / var(--letters)) }

  /* In a small one, the map and that room fit the window's height, with the hand level beside them. */
  @media (width <= 56rem) or (height <= 38rem) {
    .page {
      --map-width: min(34rem, (100dvh - var(--advice-room) - 1rem) * 840 / 632);
      padding-inline: 0.4rem;
    }
    main {
      grid-template-rows: auto auto minmax(var(--advice-room), 1fr);
      grid-template-columns: minmax(0, var(--map-width)) minmax(18rem, 1fr);
      gap: 0.5rem;
    }
    .land { display: contents }
    .land > :global(.lenses) { grid-column: span 2 }
    .sidebar { grid-area: 2 / 2 / span 2 }
  }
}
