// The part of the picture that never changes during a game: the peaks, the grass, the pools and the
// crags.
import ../rules/grid { columns, edge_count, neighbor, square_count }
import ../rules/land { Ground }
import ./geometry {
  Point, edge_points, line_through, middle_of, picture_height, picture_width, square_size, wobble,
}

pub view Terrain(ground: [Ground; square_count]) {
  live pools = pools_in(ground)

  <svg class="terrain" viewBox="0 0 {picture_width} {picture_height}" aria-hidden="true">
    <filter id="ragged">
      <feTurbulence type="fractalNoise" baseFrequency="0.035" numOctaves="2" seed="4"/>
      <feDisplacementMap in="SourceGraphic" scale="16" xChannelSelector="R" yChannelSelector="G"/>
      <feGaussianBlur stdDeviation="0.5"/>
    </filter>
    <Skyline/>
    <g filter="url(#ragged)">
      <path class="patch rubble" d={patches(ground, [:crag], 19)}/>
      <path class="patch tussock" d={patches(ground, [:tussock, :meadow, :water], 19)}/>
      <path class="patch meadow" d={patches(ground, [:meadow], 16)}/>
      <path class="patch shore" d={@pools}/>
      <path class="patch water" d={@pools}/>
      <path class="patch depths" d={patches(ground, [:water], 3)}/>
    </g>
    <path class="grid" d={grid_lines()}/>
    for square in 0..square_count {
      <g class="square" transform="translate({middle_of(square).text()})">
        <Cover ground={ground[square]} seed={square}/>
      </g>
    }
  </svg>
}

pub fn pools_in(ground: [Ground]) -> Text { patches(ground, [:water], 13) }

// A box in the middle of each square of these kinds, stretched to meet its like neighbors. A thick
// stroke then rounds them into one patch.
fn patches(ground: [Ground], kinds: [Ground], radius: Int) -> Text {
  var path = ""
  for square in 0..square_count {
    if not kinds.has(ground[square]) { continue }

    joins_east = neighbor(square, :east) is some(next) and kinds.has(ground[next])
    joins_south = neighbor(square, :south) is some(below) and kinds.has(ground[below])
    corner = middle_of(square).plus(-radius, -radius)
    (short, long) = (2 * radius, 2 * radius + square_size)
    path.add(rectangle(corner, if joins_east { long } else { short }, short))
    if joins_south {
      fills_block = joins_east and kinds.has(ground[square + columns + 1])
      path.add(rectangle(corner, if fills_block { long } else { short }, long))
    }
  }

  path
}

fn rectangle(corner: Point, width: Int, height: Int) -> Text {
  "M{corner.text()}h{width}v{height}h{-width}z"
}

fn grid_lines() -> Text {
  var path = ""
  for edge in 0..edge_count {
    (from, to) = edge_points(edge)
    path.add(line_through([from, to]))
  }

  path
}

view Cover(ground: Ground, seed: Int) {
  (dx, dy) = (wobble(seed, 5), wobble(seed * 3, 5))

  match ground {
    :scree => <Pebbles x={dx * 3} y={dy * 3}/>
    // Tufts keep to the lower half of their square, which leaves the upper for a restless herd.
    :tussock => <Tuft x={dx * 3} y={25 + dy / 3}/>
    :meadow => {
      <Tuft x={-17} y={25 + dy / 3}/>
      <Tuft x={17} y={25 + dx / 3}/>
    }
    :water => <path class="ripples" d="M{dx - 15} {dy - 5}q4 4 8 0q4 4 8 0m-4 12q4 4 8 0q4 4 8 0"/>
    :crag => <Crag seed={seed}/>
  }
}

view Pebbles(x: Int, y: Int) {
  <g class="pebbles" transform="translate({x} {y})">
    <ellipse rx="4" ry="2.5"/>
    <ellipse cx="8" cy="4" rx="2.5" ry="1.6"/>
    <ellipse cx={-y} cy={-x - 4} rx="2" ry="1.4"/>
  </g>
}

view Tuft(x: Int, y: Int) {
  <path
    class="tuft"
    transform="translate({x} {y})"
    d="M-5 0Q-6-7-12-11Q-5-10-3-5Q-3-12-7-17Q-1-14 0-7Q1-15 5-19Q3-11 3-5Q6-11 12-12Q6-7 5 0Z"
  />
}

view Crag(seed: Int) {
  <g transform="scale({if wobble(seed, 9) < 0 { -1 } else { 1 }} {1.0 + F64(wobble(seed * 7, 3)) / 25.0})">
    <ellipse class="crag-shadow" cy="24" rx="33" ry="7"/>
    <path class="crag-dark" d="M-31 24L-25 0L-16-6L-6-30L8-24L14-6L22-11L32 24Q0 31-31 24Z"/>
    <path
      class="crag-mid"
      d="M-31 24L-25 0L-16-6L-6-30L1-9L-4 6L3 27Q-14 28-31 24ZM14-6L22-11L20 8L11 18Z"
    />
    <path class="crag-light" d="M-16-6L-6-30L-6-12L-13 5ZM-25 0L-19-3L-22 12L-28 18Z"/>
  </g>
}

view Skyline() {
  <linearGradient id="sky" x2="0" y2="1">
    <stop stop-color="#6fb1dc"/>
    <stop offset="1" stop-color="#f6e9cf"/>
  </linearGradient>
  <rect width={picture_width} height="100" fill="url(#sky)"/>
  <circle class="sun" cx="668" cy="30" r="15"/>
  <path class="clouds" d="M40 22h52m-34-8h22M352 20h64m-42 8h62M752 16h44"/>
  <path
    class="far-peaks"
    d="M0 62L46 40L96 60L150 44L230 62L300 34L366 60L420 46L470 64L610 42L668 58L716 36L790 60L840 44V100H0Z"
  />
  <Peak x={255} y={34}/>
  <Peak x={170} y={12}/>
  <Peak x={530} y={6}/>
  <Peak x={770} y={28}/>
  <path class="foothills" d="M0 76Q70 60 150 74T320 72T500 76T680 70T840 72V110H0Z"/>
  <path class="earth" d="M0 88Q110 78 230 86T470 84T700 86T840 82V{picture_height}H0Z"/>
}

view Peak(x: Int, y: Int) {
  <g transform="translate({x} {y})">
    <path class="peak" d="M-110 84L-52 38L-34 30L0 0L30 24L44 28L112 84Z"/>
    <path class="snow" d="M-34 30L0 0L30 24L44 28L28 34L18 27L8 40L-4 28L-16 38L-20 28Z"/>
    <path class="peak-shade" d="M0 0L30 24L44 28L112 84H24L2 50L8 26Z"/>
  </g>
}
