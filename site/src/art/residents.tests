import ../rules/helpers { played }
import ../rules/score { score_of }

test "herds that share a pasture don't stand on each other's tufts" {
  highland = played(:vicuna_pass, "4,2,1 - - - - - - 8,2,1").game().highland
  herds = score_of(highland).herds
  spots = spots_of(0, herds, highland.land) + spots_of(1, herds, highland.land)
  expect Set.of(spots).size == 6 + 4
}
