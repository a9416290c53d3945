import ./helpers { ring, section }
import ./land { Section }
import ./sketch { read_sketch }

// There are 76 squares to walk on, and the herder lives four steps east of the fold.
fn score(sections: [Section]) -> Score {
  highland = read_sketch("""
    .V. . . . . . . . . .V
    . . . . . . . . . . .
    . . ; , ;3. . . .H. .
    . . . ~ . . . . . . .
    . . . . . . . . . . .
    ~ . . . . . . . . ~ .
    .S. . . . ^ . . . . .F
    """)
  score_of(highland.with_sections(sections))
}

fn pen() -> List<Section> { ring((3, 2), (4, 3)) }

test "an untouched hillside earns only its wild ranges" { expect score([]).total() == 76 + 38 }

test "a sealed pen is snug and fox-proof, but is lost to the wild and has no walk" {
  expect score(pen()).herds[0].points() == HerdPoints { settled: 15, snug: 10, fox_proof: 8 }
  expect score(pen()).total() == 33 + 72 + 36
}

test "a stile on the near side makes a shorter walk than one on the far side" {
  expect score(pen() + [section(4, 2, :east, :stile)]).herds[0].points().walk == 15 - 4
  expect score(pen() + [section(3, 2, :west, :stile)]).herds[0].points().walk == 15 - 10
}

test "a walk of more than fifteen steps earns nothing, and costs nothing" {
  detour = [0, 1, 2, 3, 4].map(row => section(4, row, :east, :wall))
    + [1, 2].map(column => section(column, 3, :south, :wall))
  herd = score(pen() + detour + [section(3, 2, :west, :stile)]).herds[0]

  // The herder goes three down, eight across to the rim, three up and four back.
  expect herd.walk == 18 and herd.points().walk == 0
}

test "a ditch gives the pen back to the vicuñas, and lets the fox in" {
  expect score(pen() + [section(4, 2, :east, :ditch)]).total() == 25 + 76 + 36
}

test "a creep hole gives the pen back to the viscachas, and keeps the fox out" {
  expect score(pen() + [section(4, 2, :east, :creep_hole)]).total() == 33 + 72 + 38
}

test "a low gap gives the pen back to the viscachas, and lets the fox in" {
  expect score(pen() + [section(4, 2, :east, :low_gap)]).total() == 25 + 72 + 38
}

test "each spare tuft costs two points" {
  expect score(ring((2, 2), (4, 3))).herds[0].points().snug == 6
}

test "when a wall parts two families, the smaller range counts" {
  expect score(ring((0, 0), (1, 6))).wild == [
    WildScore { species: :vicuna, squares: 14, is_parted: true },
    WildScore { species: :viscacha, squares: 14, is_parted: false },
  ]
}

test "there are no stars until every herd has settled" {
  expect score([]).stars(Targets { two_stars: 1, three_stars: 2 }) == 0
  expect score(pen()).stars(Targets { two_stars: 142, three_stars: 150 }) == 1
  expect score(pen()).stars(Targets { two_stars: 141, three_stars: 142 }) == 2
  expect score(pen()).stars(Targets { two_stars: 130, three_stars: 141 }) == 3
}
