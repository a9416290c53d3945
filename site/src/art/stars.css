.stars { display: inline-flex; gap: 0.1em }
.star { display: flex; color: #b8a681 }
.star :global(svg) { width: 1em; height: 1em }
.earned { color: #a96d00 }
.earned :global(svg) { fill: #ffc93d }
