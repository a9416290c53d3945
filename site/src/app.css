/* The map is as large as it can be without the page having to scroll. */
.page {
  --map-width: clamp(34rem, (100dvh - 12rem) * 840 / 632, 72rem);
  max-width: calc(var(--map-width) + 25rem);
  margin-inline: auto;
  padding: 0.75rem 1rem 0.5rem;
  background: none;
}

main { display: grid; grid-template-columns: minmax(0, 1fr) 22rem; align-items: start; gap: 1rem }
.land, .sidebar { display: grid; grid-template-columns: minmax(0, 1fr); gap: 0.5rem }

.lens-panel { margin: 0; padding: 0 }

@media (max-width: 56rem) {
  .page { padding-inline: 0.4rem }
  main { grid-template-columns: minmax(0, 1fr); gap: 0.5rem }
}
