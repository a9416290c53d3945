.hillsides { display: grid; grid-template-columns: repeat(3, 1fr); gap: 0.7rem; margin-top: 0.8rem }

@media (max-width: 44rem) {
  .hillsides { grid-template-columns: 1fr 1fr; font-size: 0.8rem }
}
