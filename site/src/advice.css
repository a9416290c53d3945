/* There's always room for two lines, so nothing moves as the advice changes. */
.advice {
  display: grid;
  place-items: center;
  min-height: calc(2lh + 0.5rem);
  padding: 0.25rem 0.9rem;
  border-radius: 10px;
  background: #4a3226;
  color: #fff6e2;
  font-size: 0.9rem;
  line-height: 1.25;
  text-align: center;
  text-wrap: balance;
}
.tone-good { background: var(--good) }
.tone-bad { background: var(--bad) }

@media (max-width: 34rem) {
  .advice { min-height: calc(3lh + 0.5rem); padding-inline: 0.4rem; font-size: 0.78rem }
}
