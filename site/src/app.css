/* Where things go in the window. There are three layouts: the sidebar is beside the land, or under
   it on a narrow screen, or under the lenses in a small window with a mouse. */

.page {
  /* The map is as large as it can be without the page having to scroll. 12rem is the height of what
     goes above and below it, and 25rem the width of the sidebar and the gaps. */
  --map-width: clamp(34rem, (100dvh - 12rem) * var(--map-ratio), 72rem);
  max-width: calc(var(--map-width) + 25rem);
  margin-inline: auto;
  padding: 0.75rem 1rem 0.5rem;
  background: none;

  /* The room for the advice to grow into, by its line height and padding in advice.css. It takes
     several herds to need more, and their scoreboard makes the page longer than that. */
  --advice-lines: 3;
  --advice-room: calc(var(--advice-lines) * 1.125rem + 0.5rem);
}

main { display: grid; grid-template-columns: minmax(0, 1fr) 22rem; align-items: start; gap: 1rem }
.land, .sidebar { display: grid; grid-template-columns: minmax(0, 1fr); gap: 0.5rem }
.lens-panel { margin: 0; padding: 0 }

/* The map is narrow here, so the same words take more lines. */
@media (width < 68rem) or (height < 40rem) {
  .page { --advice-lines: 6 }
}

/* A narrow screen has the sidebar under the land. */
@media (width <= 56rem) {
  .page { padding-inline: 0.4rem }
  main { grid-template-columns: minmax(0, 1fr); gap: 0.5rem }
}

/* A window with a mouse keeps the advice's room waiting. If the page grew with the advice, a scroll
   bar could come and move the map while a piece is aimed. Phones and tablets keep none. */
@media ((any-pointer: fine) or (not (pointer: coarse))) and (width >= 50rem) and (height > 30rem) {
  .land {
    grid-template-rows: auto auto minmax(var(--advice-room), auto);
    align-items: start;

    /* With three lines of room, what's above and below the map comes to about 12.3rem. So the room
       borrows most of the page's bottom padding, to stay within the 12rem that the map leaves. */
    margin-bottom: -0.375rem;

    /* This is about 320 letters at the advice's full size of 0.9rem. It brings the longest
       forecast, of about 390, down to 0.75rem, where it fits three lines at 1280 by 800. */
    --advice-capacity: 290rem;
  }
}

/* If that window is small, the lenses run across the top. The map and the advice's room fit the
   window's height with 1rem for the gaps, and the hand is level beside them. */
@media ((any-pointer: fine) or (not (pointer: coarse))) and (width >= 50rem) and (height > 30rem)
  and ((width <= 56rem) or (height <= 38rem)) {
  .page {
    --map-width: min(34rem, (100dvh - var(--advice-room) - 1rem) * var(--map-ratio));
    padding-inline: 0.4rem;
  }
  main {
    grid-template-rows: auto auto minmax(var(--advice-room), 1fr);
    grid-template-columns: minmax(0, var(--map-width)) minmax(18rem, 1fr);
    gap: 0.5rem;
  }
  .land { display: contents }
  .lens-row { grid-column: span 2 }
  .sidebar { grid-area: 2 / 2 / span 2 }
}
