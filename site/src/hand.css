.slots, .tools { display: grid; grid-template-columns: repeat(3, 1fr); gap: 0.4rem }

.slot {
  display: grid;
  grid-template-rows: auto 2.2em;
  place-items: center;
  gap: 0;
  padding: 0.2rem;
  border: 2px solid transparent;
  border-radius: 10px;
  background: #f1e4c8;
  font-size: 0.75rem;
  line-height: 1.1;
  text-align: center;
}
.slot :global(svg) { max-width: 5rem }
.slot:hover { background: #ebdab4 }
.slot[aria-pressed="true"] { border-color: var(--primary); background: #fff; font-weight: 600 }

.tools button { padding-inline: 0.3rem }

.pile { display: flex; align-items: center; gap: 0.5rem; font-size: 0.8rem }
.pile ol {
  display: flex;
  gap: 3px;
  margin: 0;
  padding: 0;
  list-style: none;
  overflow-x: auto;
  scrollbar-width: thin;
}
.pile li { flex: none; width: 2.5rem; margin: 0; border-radius: 6px; background: #f6edd9 }
.pile li:focus-visible { outline-offset: -2px }

/* Scrolling hides a tooltip, so the keyboard is shown all of the pieces at once. */
.pile ol:has(:focus-visible) { flex-wrap: wrap }
