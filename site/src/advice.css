/* The bar is at least two lines high, so most advice leaves it the same size. Longer advice grows
   into the room that app.css keeps for it, and that's what keeps the map still. */
.advice {
  display: grid;
  place-items: center;
  min-height: calc(2lh + 0.5rem);
  padding: 0.25rem 0.9rem;
  border-radius: 10px;
  background: #4a3226;
  color: #fff6e2;
  line-height: 1.25;
  text-align: center;
  text-wrap: balance;

  /* Where the layout gives a capacity, the size times the number of letters stays within it. */
  font-size: min(0.9rem, var(--advice-capacity, infinity * 1rem) / var(--letters));
}
.tone-good { background: var(--good) }
.tone-bad { background: var(--bad) }

@media (max-width: 34rem) {
  .advice { min-height: calc(3lh + 0.5rem); padding-inline: 0.4rem; font-size: 0.78rem }
}
