import json
import test_tabs { css, open_tab, wait }
import ../helpers/measures { expect_flags_clear_of_openings, is_built_at, places_of }
import ../helpers/saves { open_saved, overwrite_save }
import ../rules/grid { Square, square_at }
import ../rules/helpers { game_in, played, snug_pen }
import ../rules/near { Near }
import ../rules/score { score_of }

test "herds that share a pasture don't stand on each other's tufts" {
  highland = game_in(played(:vicuna_pass, "4,2,1 - - - - - - 8,2,1")).highland
  herds = score_of(highland).herds
  spots = spots_of(0, herds, highland.land) + spots_of(1, herds, highland.land)
  expect Set.of(spots).size == 6 + 4
}

fn square_under(feet: Point) -> Square { square_at((feet.x - 24) / 72, (feet.y - 104) / 72) }

test "a settled herd stands on its own tufts, and a restless one in its fold" {
  highland = game_in(played(:fox_country, "- 2,3,2 1,2,2 - 2,2,0 - - - - 4,2,1")).highland
  herds = score_of(highland).herds
  grazed = spots_of(0, herds, highland.land).map(square_under)
  expect grazed.size == 6
  for square in grazed {
    expect herds[0].pasture.range.has(square)
    expect grazed.count(other => other == square) <= highland.land.ground[square].tufts
  }

  expect spots_of(1, herds, highland.land).map(square_under) == List.filled(7, square_at(7, 3))
}

test "everyone on the hillside is drawn" with test_tabs {
  tab = open_tab("/")
  expect tab.count(css("#map [data-species=alpaca] .animal")) == 5
  expect tab.count(css("#map [data-species=vicuna] .animal")) == 2
  expect tab.count(css("#map [data-species=herder] .animal")) == 1
  expect tab.texts(css("#map .flag")) == ["5"]
}

test "a herd that has moved is drawn just once, however quickly it was sent back and forth"
    with test_tabs {
  tab = open_tab("/")
  overwrite_save(tab, json.encode(played(:first_fold, snug_pen)))
  wait(each(0s, 300ms, 1s))
  tab.click("Undo")
  wait(1s)
  expect tab.count(css("#map .herd .animal")) == 5 and tab.count(css(".leaving, .arriving")) == 0
}

test "everyone is drawn on the square that their route to water starts from" with test_tabs {
  tab = open_saved(played(:whole_mountain, ""))
  expect places_of(tab, ".fold") == [(2.0, 1.0), (8.0, 1.0), (1.0, 5.0), (8.0, 5.0)]
  expect places_of(tab, "[data-species=vicuna]") == [(5.0, 0.0), (10.0, 3.0)]
  expect places_of(tab, "[data-species=viscacha]") == [(6.0, 2.0), (4.0, 6.0)]
  expect places_of(tab, "[data-species=fox]") == [(0.0, 3.0)]
  expect places_of(tab, "[data-species=herder]") == [(3.0, 2.0), (7.0, 4.0)]
}

test "nothing of a loose herd is drawn over a tuft" with test_tabs {
  tab = open_saved(played(each(Near.all), ""))
  tufts = tab.bounding_boxes(css(".board .tuft"))
  for part in tab.bounding_boxes(css("#map .herd :is(.animal, .fold, .flag)")) {
    expect not tufts.any(tuft => tuft.overlaps(part))
  }
}

test "a herd's flag covers none of a stile or a ditch, on any side of its fold" with test_tabs {
  set_time_limit(120s)
  for (turns, x, y) in [(2, 4.0, 3.5), (3, 4.5, 3.0), (0, 5.0, 3.5), (1, 4.5, 4.0)] {
    tab = open_saved(played(:first_fold, "- 4,3,{turns}"))
    expect is_built_at(tab, "stile", x, y)
    expect_flags_clear_of_openings(tab, "#map")
  }

  // The bent ditch lies along two sides at once.
  for turns in [1, 3] {
    expect_flags_clear_of_openings(open_saved(played(:first_fold, "- - - 4,3,{turns}")), "#map")
  }
}
