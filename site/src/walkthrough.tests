import test_tabs { BrowserTab, css, open_tab }
import ./helpers/drawn { sections_drawn }
import ./helpers/gestures { choose_hillside }
import ./helpers/measures { expect_flags_clear_of_openings }
import ./helpers/saves { open_saved, saved_text }
import ./helpers/ways { press_next, show_way_by_keys, show_way_to, tally }
import ./rules/helpers { played, section }
import ./rules/near { Near }

with test_tabs

const unshuffled = "This way is for the pieces unshuffled."

fn expect_first_folds_way(tab: BrowserTab) {
  expect tab.is_visible("One way to three stars") and tally(tab) == "Move 0 of 6: 69 points"
  expect tab.is_disabled("Back") and tab.count(css("#way-map .section, .used")) == 0
  for (move, points, deed) in [
    (1, 69, "Lay this stone wall where it's marked."),
    (2, 69, "Lay this wall and stile where it's marked."),
    (3, 69, "Lay this stone wall where it's marked."),
    (4, 114, "Lay this ditch where it's marked."),
    (5, 114, "Discard this stone wall."),
    (6, 114, "Discard this stone wall."),
  ] {
    press_next(tab, 1)
    expect tally(tab) == "Move {move} of 6: {points} points" and tab.texts(css(".deed")) == [deed]
    expect tab.count(css(".used.discarded")) == Int(move >= 5)
    expect tab.is_disabled("Next") == (move == 6) and not tab.is_disabled("Back")
  }
}

test "First Fold's way is shown move by move, and leaves the game and its record alone" {
  tab = open_tab("/")
  tab.click("Show a way")
  expect_first_folds_way(tab)
  expect not tab.is_visible(unshuffled)
  tab.click("Close")
  expect tab.texts(css(".total")) == ["69 points"] and tab.is_visible("6 left")
  expect tab.is_disabled("Undo") and saved_text(tab) is none
  tab.click("First Fold")
  expect tab.has_text(css(".hillside-first_fold"), "Not yet settled")
  tab.click("Close")

  tab.click("Show a way")
  expect tally(tab) == "Move 0 of 6: 69 points"
}

test "the piece just laid is marked, a discard marks nothing, and Back takes one move off" {
  tab = open_tab("/")
  show_way_to(tab, 2)
  second = Set.of([section(4, 4, :south, :wall), section(5, 4, :west, :stile)])
  expect Set.of(sections_drawn(tab, ".marked")) == second
  expect tab.count(css(".earlier .section")) == 3 and tab.count(css(".used .stonework")) == 2

  press_next(tab, 3)
  expect sections_drawn(tab, ".marked") == [] and tab.count(css(".earlier .section")) == 10
  expect tab.count(css("#way-map .herd.settled")) == 1

  for _ in 0..3 { tab.click("Back") }
  expect tally(tab) == "Move 2 of 6: 69 points" and Set.of(sections_drawn(tab, ".marked")) == second
  expect tab.count(css(".earlier .section")) == 3 and tab.count(css("#way-map .settled")) == 0
}

test "a way starts at the bare hillside, whether the game is untouched, under way or over" {
  tab = open_saved(played(:fox_country, each("", "7,2,1 -", "4,2,0 - - - - - - - - - - -")))
  before = saved_text(tab)
  tab.click("Show a way")
  expect tab.count(css("#way-map .section")) == 0
  press_next(tab, 9)
  expect tally(tab) == "Move 9 of 12: 97 points"
  press_next(tab, 3)
  expect tally(tab) == "Move 12 of 12: 220 points" and saved_text(tab) == before
}

test "a shuffled game is shown the unshuffled way, and the game's keys do nothing meanwhile" {
  tab = open_saved(played(:first_fold, "- - - - - -"))
  tab.click("Shuffle")
  tab.click("Take it down")
  tab.click("Discard")
  (hand, saved, screen) = (tab.texts(css(".slot")), saved_text(tab), tab.screen())

  tab.click("Show a way")
  expect tab.is_visible(unshuffled)
  tab.press("ctrl+z")
  expect_first_folds_way(tab)
  for name in ["ctrl+z", "n", "r", "f", "v", "up", "enter"] { tab.press(name) }
  tab.click("Close")
  expect tab.screen() == screen

  tab.reload()
  expect tab.texts(css(".slot")) == hand and tab.is_visible("5 left")
  expect saved_text(tab) == saved
}

test "the keyboard can open a way, go to each end of it, and return to the game" {
  tab = open_tab("/")
  show_way_by_keys(tab, 8)
  expect tally(tab) == "Move 6 of 6: 114 points"
  tab.press("shift+tab")
  for _ in 0..8 { tab.press("enter") }
  expect tally(tab) == "Move 0 of 6: 69 points"
  tab.press("tab")
  expect tab.is_focused("Next")

  tab.press("escape")
  expect tab.count(css("dialog")) == 0 and tab.is_focused("Show a way")
  tab.press("n")
  expect tab.texts(css(".slot[aria-pressed=true]")) == ["Wall and stile"]
}

test "a way begins again when another tab opens a different hillside" {
  (first, second) = (open_saved(played(:fox_country, "")), open_tab("/"))
  show_way_to(first, 9)
  second.click("Discard")
  expect tally(first) == "Move 9 of 12: 97 points"
  expect second.texts(css(".chooser")) == ["Fox Country"]
  choose_hillside(second, :near(:first_fold))
  expect tally(first) == "Move 0 of 6: 69 points"
}

test "a way fits a phone, upright or sideways, with no scrolling" {
  set_time_limit(120s)
  tab = open_saved(played(:whole_mountain, ""))
  show_way_to(tab, 13)
  for (width, height) in [(320, 568), (390, 844), (568, 320), (844, 390), (640, 540), (1280, 720)] {
    tab.resize(width, height)
    expect not tab.overflows_horizontally(css("dialog"))
    for box in tab.bounding_boxes(css("dialog, #way-map, #way-status, dialog button")) {
      expect box.x >= 0.0 and box.x + box.width <= F64(width)
      expect box.y >= 0.0 and box.y + box.height <= F64(height)
    }
  }
}

test "no flag covers an opening at the end of any near hillside's way" {
  set_time_limit(120s)
  for hillside in Near.all {
    tab = open_saved(played(hillside, ""))
    show_way_to(tab, hillside.layout().plan.size)
    expect_flags_clear_of_openings(tab, "#way-map")
    tab.close()
  }
}
