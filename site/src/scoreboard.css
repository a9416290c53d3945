.scoreboard { gap: 0.2rem }
.scoreboard .total { font-size: 1.5rem; font-variant-numeric: lining-nums }
.rating { font-size: 1.3rem; line-height: 1 }
.progress { display: flex; align-items: center; justify-content: space-between; min-height: 1.8rem }
.goal { font-size: 0.85rem }

ul { margin: 0.2rem 0 0; padding: 0; list-style: none }
li {
  display: grid;
  grid-template-columns: auto 1fr auto;
  column-gap: 0.5rem;
  margin: 0;
  padding-block: 0.3rem;
  border-top: 1px solid var(--rule);
  line-height: 1.3;
}
li > :global(svg) { grid-row: span 2 }
strong { color: var(--herd, inherit) }
.points { font-variant-numeric: tabular-nums }

.reasons {
  grid-column: span 2;
  display: flex;
  flex-wrap: wrap;
  gap: 2px;
  color: var(--muted-foreground);
  font-size: 0.75rem;
}
.earning { padding: 1px 5px; border-radius: 5px; background: #e6efd2; color: var(--good) }
.trouble { color: var(--bad) }
.earning.trouble { background: #fbe5dc }
