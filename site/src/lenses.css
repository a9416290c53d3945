.lenses {
  display: flex;
  gap: 0.35rem;
  width: auto;
  padding: 0;
  border: 0;
  box-shadow: none;
  overflow: visible;
}

.lenses :global([role="tab"]) {
  flex: 1;
  gap: 0.35rem;
  justify-content: center;
  min-width: 0;
  height: auto;
  margin: 0;
  padding: 0.2rem 0.3rem;
  border: 2px solid var(--rule);
  border-radius: 10px;
  box-shadow: none;
  background: var(--paper);
  color: var(--foreground);
}
.lenses :global([role="tab"]:hover) { background: #fff }
.lenses :global([role="tab"][aria-selected="true"]) {
  border-color: var(--primary);
  background: #fff;
}

.who {
  display: grid;
  grid-template-rows: 2rem auto;
  place-items: center;
  font-size: 0.75rem;
  line-height: 1;
}
.who :global(svg:not(.portrait)) { width: 1.5rem; height: 1.5rem; color: #6b6f9a }
.plan { flex: 0 1 4.2rem; min-width: 0 }

@media (max-width: 44rem), (56rem < width < 68rem) {
  .lenses { gap: 0.2rem }
  .lenses :global([role="tab"]) { flex-direction: column; gap: 0.2rem; padding-inline: 0.15rem }
  .who { font-size: 0.65rem }
  .plan { flex: none; width: min(100%, 3rem) }
}
