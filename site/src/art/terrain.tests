import test_tabs { css, open_tab }
import ../helpers/drawn { squares_patched }
import ../rules/grid { square_at }

with test_tabs

test "a square is drawn with as many tufts as it feeds alpacas" {
  tab = open_tab("/")

  // The fourth row of First Fold begins with tussock, scree, scree, tussock and meadow.
  tufts = [60, 132, 204, 276, 348].map(
    x => tab.count(css(".square[transform='translate({x} 356)'] .tuft"))
  )
  expect tufts == [1, 0, 0, 1, 2]
}

test "pools and crags are drawn where the rules have them" {
  tab = open_tab("/")
  pools = [(9, 1), (9, 2), (4, 4)]
  crags = [(0, 0), (1, 0), (9, 0), (10, 0), (0, 1), (10, 1), (0, 6), (9, 6)]
  expect squares_patched(tab, ".water") == Set.of(pools.map(((x, y)) => square_at(x, y)))
  expect squares_patched(tab, ".rubble") == Set.of(crags.map(((x, y)) => square_at(x, y)))
  expect tab.count(css(".ripples")) == pools.size and tab.count(css(".crag-dark")) == crags.size
}
