.hillsides { display: grid; grid-template-columns: repeat(3, 1fr); gap: 0.7rem; margin-top: 0.8rem }

.hillside {
  display: grid;
  grid-template-columns: 1fr;
  gap: 0.15rem;
  padding: 0 0 0.5rem;
  overflow: hidden;
  border: 2px solid var(--rule);
  border-radius: 12px;
  background: #fff;
  text-align: start;
}
.hillside:hover, .hillside[aria-pressed="true"] { border-color: var(--primary) }

strong { padding: 0.3rem 0.6rem 0 }

@media (max-width: 44rem) {
  .hillsides { grid-template-columns: 1fr 1fr; font-size: 0.8rem }
}
