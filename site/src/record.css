.record {
  display: flex;
  align-items: center;
  justify-content: space-between;
  padding-inline: 0.6rem;
}

@media (max-width: 44rem) {
  small { font-size: 0.7rem }
}
