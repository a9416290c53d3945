.piece-note { font-size: 0.8rem; line-height: 1.2; text-align: center }
.entry { display: flex; align-items: center; gap: 0.35rem }
.door-table :global(:is(td, th)) { padding: 0.3rem 0.4rem; background: var(--paper) }
