.stance { --size: 1; scale: var(--size) }
.stance.facing-left { scale: calc(-1 * var(--size)) var(--size) }
.herd .stance { --size: 0.62 }
.herd.settled .stance { --size: 0.86 }

.fold {
  fill: #ffffff30;
  stroke: var(--herd);
  stroke-width: 2;
  stroke-dasharray: 4 5;
  stroke-linecap: round;
}
.pole { stroke: #43291b; stroke-width: 2; stroke-linecap: round }
.cloth { fill: var(--herd); stroke: #fff; stroke-width: 1.2; stroke-linejoin: round }
.flag text { fill: #fff; font-size: 15px; font-weight: 700; text-anchor: middle }

.thirst { stroke: var(--bad); stroke-width: 2.5; stroke-linecap: round; stroke-linejoin: round }
.bubble { fill: #fff }
.drop { fill: #46a5c4; stroke: none }

.leaving { opacity: 0; visibility: hidden }

@media (prefers-reduced-motion: no-preference) {
  .leaving { transition: opacity 0.3s, visibility 0.3s }
  .arriving { animation: fade-in 0.5s 0.3s backwards }
  .stance { transition: scale 0.9s }
}

@keyframes fade-in { from { opacity: 0 } }
