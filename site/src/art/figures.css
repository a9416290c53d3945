.portrait { width: 2rem; height: 2rem; flex: none }

.figure { stroke: #43291b; stroke-width: 1.1; stroke-linejoin: round; stroke-linecap: round }
.shadow { fill: #3b24122e; stroke: none }
.eye { fill: #2d1b12; stroke: none }
.white { fill: #fffaf0; stroke: none }
.legs { fill: none; stroke: #6b4023; stroke-width: 2.2 }
.whiskers { fill: none; stroke-width: 0.9 }

.fleece { fill: var(--fleece, #fffaf0) }
.tassel { stroke: var(--herd, #c8324f); stroke-width: 3 }
.cinnamon { fill: #dd9445 }
.gray { fill: #a7a09c }
.russet { fill: #d15c2c }

.skirt { fill: #2f5da8 }
.shawl { fill: #d6336c }
.braid { fill: none; stroke: #ffd35c; stroke-width: 1.6 }
.skin { fill: #c98a5b }
.hat { fill: #4d3527 }
.adobe { fill: #c98f62 }
.thatch { fill: #e9c15e }

/* Now and then an animal dips its head to graze, each on its own beat. */
@media (prefers-reduced-motion: no-preference) {
  :global(.animal) .head {
    transform-origin: 7px -20px;
    animation: graze 9s calc(var(--beat) * -1.7s) ease-in-out infinite;
  }
}

@keyframes graze {
  0%, 70%, 100% { rotate: 0deg }
  78%, 86%, 92% { rotate: 88deg }
  82%, 89% { rotate: 80deg }
}
