import json
import test_tabs { css, open_tab }
import ./rules/grid { Corner }
import ./rules/helpers { played }
import ./rules/journal { Attempt }
import ./rules/pieces { Placement, Pose, Turns }
import ./steps { open_saved }

with test_tabs

const key = "walls-with-small-doors"

fn lay_first_piece(x: Int, y: Int, turns: Turns) -> Move {
  :lay(0, Placement { top_left: Corner { x, y }, pose: Pose { turns } })
}

fn saved(moves: List<Move>) -> Text {
  var written = Journal {}
  written.attempts["first_fold"] = Attempt { moves }
  json.encode(written)
}

test "moves last through a reload, and can still be undone" {
  tab = open_tab("/")
  tab.click("Discard")
  tab.click("Discard")
  tab.reload()
  expect tab.is_visible("4 left")
  tab.click("Undo")
  expect tab.texts(css(".slot")) == ["Ditch", "Wall and stile", "Stone wall"]
  tab.click("Undo")
  expect tab.is_visible("6 left") and tab.is_disabled("Undo")
}

test "starting over asks first" {
  tab = open_tab("/")
  tab.store(:local, key, saved([lay_first_piece(7, 4, 0)]))
  tab.click("Start over")
  tab.click("Cancel")
  expect tab.count(css(".built .section")) == 3
  tab.click("Start over")
  tab.click("Take it down")
  expect tab.count(css(".built .section")) == 0 and tab.is_visible("6 left")
}

test "two tabs play one game" {
  (first, second) = (open_tab("/"), open_tab("/"))
  first.click("Discard")
  second.click("Discard")
  expect first.is_visible("4 left")
  first.click("Undo")
  expect second.is_visible("5 left")
}

test "a saved move that walls the herder in isn't built" {
  tab = open_tab("/")
  tab.store(:local, key, saved([lay_first_piece(7, 4, 0), lay_first_piece(8, 4, 2)]))
  tab.reload()
  expect tab.count(css(".built .section")) == 3 and tab.is_visible("5 left")
}

test "a save that can't be read gives a new game" {
  tab = open_tab("/")
  tab.store(:local, key, "rubble")
  tab.reload()
  tab.click("Discard")
  expect tab.is_visible("5 left")
}

test "a yes takes down the hillside that was asked about, though another tab has moved on" {
  var both = played(:vicuna_pass, "4,2,1")
  both.hillside = :first_fold
  (first, second) = (open_saved(both), open_tab("/"))
  first.click("Discard")
  first.click("Start over")
  second.click("First Fold")
  second.click(css(".hillside-vicuna_pass"))
  first.click("Take it down")
  expect second.count(css(".built .section")) == 3

  second.click("Vicuña Pass")
  second.click(css(".hillside-first_fold"))
  expect second.is_visible("6 left")
}
