/* The map is as large as it can be while the buttons still show. */
.moves { display: grid; justify-items: center; gap: 0.6rem; margin-top: 0.5rem }
.picture {
  position: relative;
  width: min(100%, (100dvh - 19.5rem) * var(--map-ratio));
  min-width: min(100%, 18rem);
  overflow: hidden;
  border-radius: 12px;
}
#way-map { position: absolute; inset: 0; width: 100% }

.marked {
  filter: drop-shadow(0 0 2px #fff) drop-shadow(0 0 2px #fff) drop-shadow(0 0 3px #0a58ff)
    drop-shadow(0 0 3px #0a58ff) drop-shadow(0 0 3px #0a58ff);
}

.stepper { display: grid; grid-template-columns: auto 1fr auto; align-items: center; gap: 0.5rem; width: 100% }
.carry-on { grid-column: 1 / -1; justify-self: center }
#way-status { display: flex; align-items: center; justify-content: center; gap: 0.7rem; min-height: 4rem; border-radius: 10px }
#way-status p { margin: 0 }
.tally { font-size: 1.1rem; font-weight: 600; font-variant-numeric: tabular-nums }
.deed { font-size: 0.85rem; line-height: 1.2 }

.used { flex: none; width: 4rem; border: 2px solid #0a58ff; border-radius: 10px; background: #f1e4c8 }
.used.discarded { border: 2px dashed var(--bad); background: none }

@media (max-width: 44rem), (max-height: 30rem) {
  .walkthrough { padding: 0.7rem }
  .walkthrough header h2 { font-size: 1.1rem }
  .stepper { grid-template-columns: 1fr 1fr }
  #way-status { grid-area: 1 / 1 / 2 / 3; justify-content: start; min-height: 4.5rem }
  .tally { font-size: 0.95rem }
  .carry-on { justify-self: stretch }
}

/* A phone that's held sideways has the buttons beside the map. */
@media (max-height: 30rem) and (min-width: 34rem) {
  .moves { grid-template-columns: minmax(0, 1fr) 15rem; align-items: center }
  .picture { width: min(100%, (100dvh - 9rem) * var(--map-ratio)); min-width: 0 }
}
