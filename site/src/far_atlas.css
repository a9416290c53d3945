.far { display: grid; grid-template-columns: minmax(0, 1fr); gap: 0.4rem; margin-top: 1rem }
.far h3, .far p { margin: 0 }

form { display: flex; flex-flow: row wrap; align-items: center; gap: 0.4rem }
form > * { margin: 0 }
input { width: 7rem }

.played { display: grid; grid-template-columns: repeat(auto-fill, minmax(11.5rem, 1fr)); gap: 0.4rem }

@media (max-width: 44rem) {
  .played { grid-template-columns: 1fr 1fr; font-size: 0.8rem }
}
