import json
import test_tabs { BrowserTab, css, open_tab, wait }
import ./helpers/drawn { squares_patched }
import ./helpers/gestures { aim, hold, lay, open_touch_screen }
import ./helpers/measures { expect_flags_clear_of_openings, is_built_at, places_of }
import ./helpers/saves { open_saved, overwrite_save }
import ./rules/grid { square_at }
import ./rules/helpers { played, snug_pen }
import ./rules/near { Near }

with test_tabs

test "a square is drawn with as many tufts as it feeds alpacas" {
  tab = open_tab("/")

  // The fourth row of First Fold begins with tussock, scree, scree, tussock and meadow.
  tufts = [60, 132, 204, 276, 348].map(
    x => tab.count(css(".square[transform='translate({x} 356)'] .tuft"))
  )
  expect tufts == [1, 0, 0, 1, 2]
}

test "pools and crags are drawn where the rules have them" {
  tab = open_tab("/")
  pools = [(9, 1), (9, 2), (4, 4)]
  crags = [(0, 0), (1, 0), (9, 0), (10, 0), (0, 1), (10, 1), (0, 6), (9, 6)]
  expect squares_patched(tab, ".water") == Set.of(pools.map(((x, y)) => square_at(x, y)))
  expect squares_patched(tab, ".rubble") == Set.of(crags.map(((x, y)) => square_at(x, y)))
  expect tab.count(css(".ripples")) == pools.size and tab.count(css(".crag-dark")) == crags.size
}

test "everyone on the hillside is drawn" {
  tab = open_tab("/")
  expect tab.count(css("#map [data-species=alpaca] .animal")) == 5
  expect tab.count(css("#map [data-species=vicuna] .animal")) == 2
  expect tab.count(css("#map [data-species=herder] .animal")) == 1
  expect tab.texts(css("#map .flag")) == ["5"]
}

test "a herd that has moved is drawn just once, however quickly it was sent back and forth" {
  tab = open_tab("/")
  overwrite_save(tab, json.encode(played(:first_fold, snug_pen)))
  wait(each(0s, 300ms, 1s))
  tab.click("Undo")
  wait(1s)
  expect tab.count(css("#map .herd .animal")) == 5 and tab.count(css(".leaving, .arriving")) == 0
}

test "everyone is drawn on the square that their route to water starts from" {
  tab = open_saved(played(:whole_mountain, ""))
  expect places_of(tab, ".fold") == [(2.0, 1.0), (8.0, 1.0), (1.0, 5.0), (8.0, 5.0)]
  expect places_of(tab, "[data-species=vicuna]") == [(5.0, 0.0), (10.0, 3.0)]
  expect places_of(tab, "[data-species=viscacha]") == [(6.0, 2.0), (4.0, 6.0)]
  expect places_of(tab, "[data-species=fox]") == [(0.0, 3.0)]
  expect places_of(tab, "[data-species=herder]") == [(3.0, 2.0), (7.0, 4.0)]
}

test "nothing of a loose herd is drawn over a tuft" {
  tab = open_saved(played(each(Near.all), ""))
  tufts = tab.bounding_boxes(css(".board .tuft"))
  for part in tab.bounding_boxes(css("#map .herd :is(.animal, .fold, .flag)")) {
    expect not tufts.any(tuft => tuft.overlaps(part))
  }
}

test "a herd's flag covers none of a stile or a ditch, on any side of its fold" {
  set_time_limit(120s)
  for (turns, x, y) in [(2, 4.0, 3.5), (3, 4.5, 3.0), (0, 5.0, 3.5), (1, 4.5, 4.0)] {
    tab = open_saved(played(:first_fold, "- 4,3,{turns}"))
    expect is_built_at(tab, "stile", x, y)
    expect_flags_clear_of_openings(tab, "#map")
  }

  // The bent ditch lies along two sides at once.
  for turns in [1, 3] {
    expect_flags_clear_of_openings(open_saved(played(:first_fold, "- - - 4,3,{turns}")), "#map")
  }
}

test "the busiest hillside fits a phone" {
  tab = open_saved(played(:whole_mountain, ""))
  tab.resize(360, 740)
  expect not tab.overflows_horizontally(css("html"))
}

test "the whole map fits a phone that's held sideways" {
  expect open_touch_screen(844, 390).bounding_box(css("#map")).height <= 390.0
}

// A finger on the map aims the piece, so it takes some other part of the page to scroll by.
test "the map never fills a touch screen, and is still large enough to aim on" {
  tab = open_touch_screen(390, 844)
  finger = 44.0
  for (short, long) in [(320, 568), (360, 740), (390, 844), (430, 932), (600, 880), (768, 1024)] {
    for (width, height) in [(short, long), (long, short)] {
      tab.resize(width, height)
      map = tab.bounding_box(css("#map"))
      expect map.height + finger <= F64(height) and map.x + map.width <= F64(width)
      expect map.width >= 300.0
    }
  }
}

const needed_to_aim = "#map, .advice, .slot, .tools button"

fn expect_all_in_sight(tab: BrowserTab, width: Int, height: Int) {
  boxes = tab.bounding_boxes(css(needed_to_aim))
  expect boxes.size == 8 and not tab.overflows_horizontally(css("html"))
  for i, box in boxes {
    expect box.x >= 0.0 and box.x + box.width <= F64(width)
    expect box.y >= 0.0 and box.y + box.height <= F64(height)
    expect not boxes[..i].any(other => other.overlaps(box))
  }
}

test "a short window shows the map, its line and the hand together, even as it warns of water" {
  set_time_limit(120s)
  (hillside, x, y) = each((Near.first_fold, 8.5, 4.5), (Near.whole_mountain, 5.0, 6.5))
  tab = open_saved(played(hillside, ""))
  if hillside == :first_fold {
    lay(tab, 8.0, 4.5)
    hold(tab, 1, turns: 2)
  }

  for (width, height) in [(800, 500), (853, 533), (896, 560), (896, 750), (1280, 560)] {
    tab.resize(width, height)
    tab.hover(css("h1"))
    top = tab.bounding_boxes(css(needed_to_aim)).map(box => box.y).min() else panic("they show")
    tab.scroll_by(css("h1"), 0.0, top.floor())
    expect_all_in_sight(tab, width, height)

    map = tab.bounding_box(css("#map"))
    aim(tab, x, y)
    expect tab.has_text(css(".advice"), "no route to water")
    expect tab.bounding_box(css("#map")) == map
    expect_all_in_sight(tab, width, height)
  }
}

test "the layout for short windows leaves a desk's and a phone's alone" {
  desk = open_tab("/")
  (map, hand) = (desk.bounding_box(css("#map")), desk.bounding_box(css(".hand")))
  expect map.width.round() == 808.0 and hand.width == 352.0 and hand.y < map.y

  phone = open_touch_screen(390, 800)
  for (width, height) in [(390, 800), (844, 390)] {
    phone.resize(width, height)
    expect phone.bounding_box(css(".hand")).y > phone.bounding_box(css(".advice")).y
  }
}

test "whatever has a tooltip can take the keyboard's focus" {
  tab = open_saved(played(:first_fold, each("", snug_pen, "- - - - - -")))
  if each(none, some("First Fold"), some("How to play")) is some(dialog) { tab.click(dialog) }
  expect tab.count(css("button[data-tip]")) > 0
  expect tab.count(css("[data-tip]:not(button):not([tabindex])")) == 0
}

test "clicking at random breaks nothing" {
  set_time_limit(120s)
  tab = open_tab("/")
  expect tab.run_random_steps(60) succeeds
}
