// There are only four hundred far hillsides, so these tests try every one.
import ./grid { Heading, Square, column_of, neighbor, row_of }
import ./land { Land }
import ./score { score_of }
import ./way { way_of }

fn hundred(herds: Int) -> List<FarNumber> { far_numbers().filter(number => number / 100 == herds) }

expect far_numbers().size == 400 and far_numbers()[0] == 100 and far_numbers()[399] == 499

test "each number is read from its three digits, with or without spaces round them" {
  for number in 100..=499 {
    for typed in ["{number}", " {number} ", "\t{number}\u{a0}"] {
      expect read_far_number(typed) == FarNumber(number)
    }
  }
}

test "nothing else is read as a number" {
  for typed in [
    "99", "099", "500", "", "   ", "0242", "2.5", "24x", "+242", "+42", "2 42", "2e2", "２４２",
  ] {
    expect read_far_number(typed) is none
  }
}

test "each far hillside starts with the creatures and the deal that its number calls for" {
  herds = each(1..=4)
  for number in hundred(herds) {
    game = far_layout(number).deal()
    (highland, land) = (game.highland, game.highland.land)
    expect highland.residents_of(:alpaca).size == herds
    expect highland.residents_of(:alpaca).all(herd => 4 <= herd.count <= 7)
    expect highland.residents_of(:herder).size == 1
    expect not highland.residents_of(:vicuna).is_empty()
    expect highland.residents_of(:viscacha).is_empty() == (number < 200)
    expect highland.residents_of(:fox).size == Int(number >= 300)

    expect Set.of(highland.residents.map(resident => resident.home)).size == highland.residents.size
    for resident in highland.residents {
      expect land.ground[resident.home] is not (:crag | :water) and resident.has_water(land)
    }

    expect land.sections().is_empty()
    expect score_of(highland).herds.all(herd => not herd.pasture.is_enclosed)
    expect game.pieces_left() <= 22
    expect (game.hand + game.pile).all(piece => 1 <= piece.spans.size <= 3)
  }
}

test "each far hillside's way is legal, uses up the deal, and ends as a way has to" {
  set_time_limit(120s)
  for number in hundred(each(1..=4)) {
    layout = far_layout(number)
    moves = way_of(layout).steps.map(step => step.move)
    expect moves.any(move => move is :discard(_)) and not moves.has(:finish)

    var game = layout.deal()
    for move in moves { game.play(move) }
    expect game.pieces_left() == 0

    score = score_of(game.highland)
    for herd in score.herds {
      expect herd.pasture.is_settled() and herd.walk is not none
      expect herd.pasture.tufts - herd.herd.count <= 1
    }

    expect score.wild.all(wild => not wild.is_parted)
    roamed = game.highland.residents_of(:vicuna)[0].range(game.highland.land)
    expect score.herds.any(herd => herd.pasture.range.squares().any(square => roamed.has(square)))
    expect score.herds.any(herd => herd.is_fox_proof) == (number >= 300)
    expect score.total() == way_totals[number - 100] and score.stars(far_targets(number)) == 3
  }
}

expect targets_for(214) == Targets { two_stars: 192, three_stars: 207 }
expect targets_for(100) == Targets { two_stars: 90, three_stars: 97 }

// All that a player is shown of a hillside and its way, as numbers.
fn numbers_in(layout: Layout) -> List<Int> {
  var numbers = layout.highland.land.ground.map(ground => Int(ground))
  for resident in layout.highland.residents {
    numbers.extend([Int(resident.species), resident.home, resident.count])
  }

  for planned in layout.plan {
    for span in planned.piece.spans {
      numbers.extend([span.from.x, span.from.y, span.to.x, span.to.y, Int(span.barrier)])
    }

    placement = planned.placement else continue
    (corner, pose) = (placement.top_left, placement.pose)
    numbers.extend([corner.x, corner.y, pose.turns, Int(pose.is_flipped)])
  }

  numbers
}

fn fingerprint(herds: Int) -> Int {
  var mixed = 0
  for number in hundred(herds).flat_map(number => numbers_in(far_layout(number))) {
    mixed = (mixed * 131 + number + 1) % 1_000_000_007
  }

  mixed
}

// People's games are saved as moves on these very hillsides. If this fails, undo whatever changed
// them, and leave these numbers as they are.
test "a number gives the hillside that it always has" {
  expect [1, 2, 3, 4].map(fingerprint) == [975_848_005, 28_090_222, 713_474_988, 280_251_700]
}

// The share of grassy squares, in percent, that have grass beside them.
fn patchiness(land: Land) -> Int {
  grass = land.squares_of(:tussock) + land.squares_of(:meadow)
  joined = grass.count(
    square => Heading.all.any(
      heading => neighbor(square, heading) is some(next) and grass.has(next)
    )
  )
  100 * joined / grass.size
}

test "no two far hillsides have the same ground, and each has its grass in patches" {
  lands = far_numbers().map(number => far_layout(number).highland.land)
  expect Set.of(lands.map(land => land.ground)).size == 400
  for land in lands {
    expect 18 <= land.ground.count(ground => ground.tufts > 0) <= 40 and patchiness(land) >= 80
    expect 4 <= land.squares_of(:crag).size <= 20
  }
}

fn shape_of(squares: [Square]) -> List<(Int, Int)> {
  (left, top) = (squares.map(column_of).min() else 0, squares.map(row_of).min() else 0)
  squares.map(square => (column_of(square) - left, row_of(square) - top))
}

test "the folds are all over the map, and the pens have many shapes" {
  var folds = Set<Square>(), shapes = Set<List<(Int, Int)>>()
  for number in hundred(2) {
    way = way_of(far_layout(number))
    for herd in score_of(way.game_after(way.steps.size).highland).herds {
      folds.add(herd.herd.home)
      shapes.add(shape_of(herd.pasture.range.squares()))
    }
  }

  expect folds.size >= 60 and shapes.size >= 60
}
