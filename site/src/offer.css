.offer {
  grid-template-columns: minmax(0, 1fr) auto;
  align-items: center;
  padding-block: 0.3rem;
  font-size: 0.85rem;
}
