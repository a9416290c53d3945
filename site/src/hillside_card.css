.hillside {
  display: grid;
  grid-template-columns: 1fr;
  gap: 0.15rem;
  padding: 0.4rem 0;
  border: 2px solid var(--rule);
  border-radius: 12px;
  background: #fff;
  text-align: start;
}
.hillside:hover, .hillside[aria-pressed="true"] { border-color: var(--primary) }
strong { padding-inline: 0.6rem }

/* The picture runs right to the card's top corners. */
.pictured { padding-block: 0 0.5rem; overflow: hidden }
.pictured strong { padding-top: 0.3rem }

.record {
  display: flex;
  align-items: center;
  justify-content: space-between;
  padding-inline: 0.6rem;
}

@media (max-width: 44rem) {
  small { font-size: 0.7rem }
}
