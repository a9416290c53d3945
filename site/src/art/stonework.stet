// Walls, ditches and doors. Each is drawn along the x axis, one square long, centered on the
// origin.
import ../rules/creatures { Barrier }
import ../rules/grid { Corner }
import ../rules/land { Section }
import ../rules/pieces { Piece }
import ./geometry { Point, edge_points, laid_between, square_size, wobble }

// Ditches are drawn first, so that a wall which meets one lies on top of it.
pub view Sections(sections: List<Section>) {
  for section in sections.sorted_by(section => section.barrier != :ditch) {
    (from, to) = edge_points(section.edge)
    <g class="section" data-barrier={section.barrier} transform={laid_between(from, to)}>
      <Stonework barrier={section.barrier} seed={section.edge}/>
    </g>
  }
}

// A piece by itself, in a box that's at least two squares wide so that a short one looks short.
pub view PiecePicture(piece: Piece) {
  reach = max(2, max(piece.width(), piece.height())) * square_size / 2 + 8

  <svg class="piece-picture" viewBox="{-reach} {-reach} {2 * reach} {2 * reach}" aria-hidden="true">
    for i, span in piece.spans key i {
      <g transform={laid_between(centered(span.from, piece), centered(span.to, piece))}>
        <Stonework barrier={span.barrier} seed={i}/>
      </g>
    }
  </svg>
}

fn centered(corner: Corner, piece: Piece) -> Point {
  Point {
    x: (2 * corner.x - piece.width()) * square_size / 2,
    y: (2 * corner.y - piece.height()) * square_size / 2,
  }
}

pub view BarrierPicture(barrier: Barrier) {
  <svg class="barrier-picture" viewBox="-46 -20 92 40" aria-hidden="true">
    <Stonework barrier={barrier} seed={3}/>
  </svg>
}

view Stonework(barrier: Barrier, seed: Int) {
  <g class="stonework">
    match barrier {
      :wall => <Stones from={-39} count={6} seed={seed}/>
      :ditch => <Ditch/>
      :low_gap => <LowGap seed={seed}/>
      :creep_hole => <CreepHole seed={seed}/>
      :stile => <Stile seed={seed}/>
      :gate => <Gate seed={seed}/>
    }
  </g>
}

const stone_length = 13

view Stones(from: Int, count: Int, seed: Int) {
  <path class="footing" d="M{from + 6} 0h{count * stone_length - 12}"/>
  for i in 0..count {
    nudge = wobble(seed * 7 + i + from, 1)
    <rect
      class="stone shade-{wobble(seed + i * 5, 1) + 1}"
      x={from + i * stone_length}
      y={nudge - 6}
      width={stone_length}
      height={12 - nudge}
      rx="4"
    />
  }
}

view Ditch() {
  <path class="bank" d="M-35 0q12-2 23 0t24 0t23 0"/>
  <path class="trench" d="M-35 0q12-2 23 0t24 0t23 0"/>
  <path class="trench-floor" d="M-30 1h60"/>
}

view LowGap(seed: Int) {
  <Stones from={-39} count={6} seed={seed}/>
  <rect class="hollow" x="-19" y="-4" width="38" height="12" rx="2"/>
  <rect class="lintel" x="-24" y="-11" width="48" height="9" rx="2"/>
}

view CreepHole(seed: Int) {
  <Stones from={-39} count={6} seed={seed}/>
  <circle class="arch" r="12.5"/>
  <circle class="hollow" r="6"/>
}

view Stile(seed: Int) {
  ladder = "M-8-17v34M8-17v34M-8-10h16M-8 0h16M-8 10h16"

  <Stones from={-39} count={6} seed={seed}/>
  <path class="timber-edge" d={ladder}/>
  <path class="timber stile" d={ladder}/>
}

view Gate(seed: Int) {
  bars = "M-23-7h46v14h-46zl46 14M23-7l-46 14"

  <path class="timber-edge" d={bars}/>
  <path class="timber gate" d={bars}/>
  <Stones from={-39} count={1} seed={seed}/>
  <Stones from={26} count={1} seed={seed}/>
}
