.room { opacity: 0.33 }
.bounds { fill: none; stroke-width: 5; stroke-linecap: round }
.pools { fill: #2aa7dd; stroke: #2aa7dd; stroke-width: 28; stroke-linejoin: round; opacity: 0.45 }
.shade { fill: #1f1830; opacity: 0.6 }

.floor-plan { display: block; border-radius: 4px; background: #3d3446; outline: 1px solid #3d3446 }
.partition { stroke: #3d3446; stroke-width: 20; stroke-linecap: round }

.door { fill: #fff; stroke: #2d1b12; stroke-width: 1.3; stroke-linejoin: round }
.track {
  fill: none;
  stroke: #2d1b12;
  stroke-width: 5;
  stroke-dasharray: 1 11;
  stroke-linecap: round;
  opacity: 0.75;
}

@media (prefers-reduced-motion: no-preference) {
  .rooms { animation: dawn 0.35s }
  .track { animation: walk 1s linear infinite }
}

@keyframes dawn { from { opacity: 0 } }
@keyframes walk { to { stroke-dashoffset: -12 } }
