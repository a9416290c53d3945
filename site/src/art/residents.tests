import ../rules/grid { Square, square_at }
import ../rules/helpers { game_in, played }
import ../rules/score { score_of }

test "herds that share a pasture don't stand on each other's tufts" {
  highland = game_in(played(:vicuna_pass, "4,2,1 - - - - - - 8,2,1")).highland
  herds = score_of(highland).herds
  spots = spots_of(0, herds, highland.land) + spots_of(1, herds, highland.land)
  expect Set.of(spots).size == 6 + 4
}

fn square_under(feet: Point) -> Square { square_at((feet.x - 24) / 72, (feet.y - 104) / 72) }

test "a settled herd stands on its own tufts, and a restless one in its fold" {
  highland = game_in(played(:fox_country, "- 2,3,2 1,2,2 - 2,2,0 - - - - 4,2,1")).highland
  herds = score_of(highland).herds
  grazed = spots_of(0, herds, highland.land).map(square_under)
  expect grazed.size == 6
  for square in grazed {
    expect herds[0].pasture.range.has(square)
    expect grazed.count(other => other == square) <= highland.land.ground[square].tufts
  }

  expect spots_of(1, herds, highland.land).map(square_under) == List.filled(7, square_at(7, 3))
}
