.masthead {
  display: flex;
  flex-wrap: wrap;
  align-items: center;
  gap: 0.25rem;
  min-height: 2.25rem;
  margin-bottom: 0.5rem;
}
h1 { margin: 0 auto 0 0; color: #5a2a1f; font-size: 1.7rem }
.chooser { border: 1px solid var(--rule); background: var(--paper) }

@media (max-width: 44rem) {
  h1 { flex-basis: 100%; font-size: 1.3rem }
  .chooser { margin-inline-end: auto }

  /* On a phone the captions are only for screen readers. */
  .caption { position: absolute; width: 1px; height: 1px; overflow: hidden; clip-path: inset(50%) }
}
