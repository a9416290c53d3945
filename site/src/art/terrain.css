/* The filter is slow, so the terrain has a layer of its own that's only painted once. */
.terrain { display: block; width: 100%; will-change: transform }

.sun { fill: #fff6d6; stroke: #fff6d655; stroke-width: 12 }
.clouds { stroke: #fff; stroke-width: 9; stroke-linecap: round; opacity: 0.6 }
.far-peaks { fill: #a9b6d2 }
.peak { fill: #8b90b4 }
.snow { fill: #fff }
.peak-shade { fill: #3a3f7a33 }
.foothills { fill: #c29a6b }
.earth { fill: #e6cf9f }

.patch { fill: currentColor; stroke: currentColor; stroke-width: 32; stroke-linejoin: round }
.rubble { color: #cdb088 }
.tussock { color: #c9c877 }
.meadow { color: #93b762 }
.shore { color: #eef0cf; stroke-width: 39 }
.water { color: #62bcd0 }
.depths { color: #46a5c4 }

.grid {
  fill: none;
  stroke: #5b432030;
  stroke-dasharray: 2 5;
  stroke-linecap: round;
  stroke-width: 1.4;
}
.ripples { fill: none; stroke: #e9fbff; stroke-width: 2; stroke-linecap: round }
.pebbles { fill: #c7ab7b }
.tuft { fill: #55772f }

.crag-shadow { fill: #4a301c33 }
.crag-dark { fill: #7d5645 }
.crag-mid { fill: #a87a5e }
.crag-light { fill: #cfa583 }
