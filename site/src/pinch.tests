import test_tabs { BrowserTab, css, open_tab }
import ./helpers/drawn { sections_drawn }
import ./helpers/gestures { aim_by_touch, open_touch_screen, slide, touch }
import ./helpers/saves { first_folds_save }
import ./rules/helpers { section }

with test_tabs

fn pinch(tab: BrowserTab) {
  touch(tab, 5.0, 4.0)
  touch(tab, 6.5, 4.0, finger: 2)
  slide(tab, 3.0, 4.0)
  slide(tab, 8.5, 4.0, finger: 2)
  for finger in 1..=2 { tab.finger_up(finger: finger) }
}

test "a pinch leaves the piece where it was aimed, and Lay it here lays it there" {
  tab = open_touch_screen(390, 800)
  aim_by_touch(tab, 2.0, 1.5)
  aimed = sections_drawn(tab, ".held")
  pinch(tab)
  expect aimed.size == 3 and sections_drawn(tab, ".held") == aimed
  expect first_folds_save(tab) == (0, none)

  tab.tap("Lay it here")
  expect Set.of(sections_drawn(tab, ".built")) == Set.of(aimed)
}

test "a pinch before any aiming leaves no piece on the map" {
  tab = open_touch_screen(390, 800)
  pinch(tab)
  expect tab.count(css("#map .section")) == 0 and first_folds_save(tab) == (0, none)
}

type Spot = on_map | off_map

// The fingers are numbered from 1, and each has a column of its own.
fn put_finger(tab: BrowserTab, finger: Int, spot: Spot) {
  match spot {
    :on_map => touch(tab, 3.0 * F64(finger), 4.0, finger: finger)
    :off_map => tab.finger_down(css(".advice"), 100.0 * F64(finger), 20.0, finger: finger)
  }
}

test "whatever two fingers do, the piece is as it was until both lift, and then one aims it" {
  set_time_limit(120s)
  was_aimed = each(false, true)
  (first, second) = each<(Spot, Spot)>((:on_map, :on_map), (:on_map, :off_map), (:off_map, :on_map))
  tab = open_touch_screen(390, 800)
  for (does_spread, lifted, left) in [(false, 1, 2), (false, 2, 1), (true, 1, 2), (true, 2, 1)] {
    tab.press_in(css("#map"), "escape")
    if was_aimed { tab.press("up") }
    before = sections_drawn(tab, ".held")
    expect before.is_empty() != was_aimed

    put_finger(tab, 1, first)
    if first == :on_map { slide(tab, 3.0, 5.5) }
    put_finger(tab, 2, second)
    expect sections_drawn(tab, ".held") == before

    if does_spread { slide(tab, 10.0, 1.0, finger: 2) }
    tab.finger_up(finger: lifted)
    slide(tab, 5.0, 2.0, finger: left)
    expect sections_drawn(tab, ".held") == before

    put_finger(tab, lifted, :on_map)
    for finger in [left, lifted] { tab.finger_up(finger: finger) }
    expect sections_drawn(tab, ".held") == before and first_folds_save(tab) == (0, none)

    touch(tab, 7.0, 5.5)
    slide(tab, 2.0, 1.5)
    tab.finger_up()
    expect sections_drawn(tab, ".held")
      == [section(1, 1, :north, :wall), section(2, 1, :north, :wall), section(2, 1, :east, :wall)]
  }
}

test "a pinch doesn't bring back an aim from before the game changed" {
  tab = open_touch_screen(390, 800)
  tab.tap(css("#map"))
  touch(tab, 3.0, 4.0)
  open_tab("/").click("Discard")
  touch(tab, 6.0, 4.0, finger: 2)
  expect tab.is_visible("5 left") and tab.count(css(".held")) == 0
}
