.piece-picture { display: block; width: 100% }
.barrier-picture { width: 3.6rem; flex: none }

.stonework {
  fill: none;
  stroke: #463e39;
  stroke-width: 1.3;
  stroke-linecap: round;
  stroke-linejoin: round;
}

.footing { stroke: #3b241238; stroke-width: 19 }
.shade-0 { fill: #a39d98 }
.shade-1 { fill: #c1bab0 }
.shade-2 { fill: #dad3c7 }

.bank { stroke: #b98955; stroke-width: 17 }
.trench { stroke: #6b4225; stroke-width: 10 }
.trench-floor { stroke: #402412; stroke-width: 3; stroke-dasharray: 12 6 5 7 }

.hollow { fill: #2d1b12 }
.lintel { fill: #45b5a5 }
.arch { fill: #b99be8 }

.timber-edge { stroke: #43291b; stroke-width: 6.2 }
.timber { stroke-width: 3.6 }
.stile { stroke: #ffc93d }
.gate { stroke: #ef5a45 }
