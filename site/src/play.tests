import json
import test_tabs { BrowserTab, css, open_tab, wait }
import ./helpers/drawn { attributes }
import ./helpers/gestures { choose_hillside }
import ./helpers/saves { journal_with, open_saved, overwrite_save, saved_journal }
import ./rules/grid { Corner }
import ./rules/helpers { played, snug_pen }
import ./rules/journal { Attempt }
import ./rules/near { Near }
import ./rules/pieces { Placement, Pose, Turns }

with test_tabs

fn lay_first_piece(x: Int, y: Int, turns: Turns) -> Move {
  :lay(0, Placement { top_left: Corner { x, y }, pose: Pose { turns } })
}

test "moves last through a reload, and can still be undone" {
  tab = open_tab("/")
  tab.click("Discard")
  tab.click("Discard")
  tab.reload()
  expect tab.is_visible("4 left")
  tab.click("Undo")
  expect tab.texts(css(".slot")) == ["Ditch", "Wall and stile", "Stone wall"]
  tab.click("Undo")
  expect tab.is_visible("6 left") and tab.is_disabled("Undo")
}

test "starting over asks first" {
  tab = open_saved(journal_with(:near(:first_fold), [lay_first_piece(7, 4, 0)]))
  tab.click("Start over")
  tab.click("Cancel")
  expect tab.count(css(".built .section")) == 3
  tab.click("Start over")
  tab.click("Take it down")
  expect tab.count(css(".built .section")) == 0 and tab.is_visible("6 left")
}

test "two tabs play one game" {
  (first, second) = (open_tab("/"), open_tab("/"))
  first.click("Discard")
  second.click("Discard")
  expect first.is_visible("4 left")
  first.click("Undo")
  expect second.is_visible("5 left")
}

// The words on the page, and the lines and places of what's drawn.
fn all_shown(tab: BrowserTab) -> List<Text> {
  drawn = [
    (".patch", "d"),
    (".built .section", "transform"),
    (".plan-vicuna .floor", "d"),
  ].flat_map(((selector, name)) => attributes(tab, selector, name))
  boxes = tab.bounding_boxes(css(".board :is(.tuft, .crag-dark, .fold, .flag, .animal)"))
  drawn + boxes.map(box => "{box.x.round()} {box.y.round()}") + [tab.screen()]
}

test "a tab that hears of another's game shows just what a reload does" {
  set_time_limit(120s)
  tab = open_tab("/")
  tab.set_reduced_motion(true)
  for hillside in Near.all.map(near => Hillside.near(near)) + [Hillside.far(242), :far(499)] {
    way = hillside.way()
    overwrite_save(tab, json.encode(journal_with(hillside, way.first_moves(way.steps.size - 1))))
    wait(1s)
    heard = all_shown(tab)
    tab.reload()
    expect heard == all_shown(tab) and tab.texts(css(".chooser")) == [hillside.title()]
  }
}

test "a saved move that walls the herder in isn't built" {
  moves: List<Move> = [lay_first_piece(7, 4, 0), lay_first_piece(8, 4, 2)]
  tab = open_saved(journal_with(:near(:first_fold), moves))
  expect tab.count(css(".built .section")) == 3 and tab.is_visible("5 left")
}

test "a save that can't be read gives a new game" {
  tab = open_tab("/")
  overwrite_save(tab, "rubble")
  tab.reload()
  tab.click("Discard")
  expect tab.is_visible("5 left")
}

test "a yes takes down the hillside that was asked about, though another tab has moved on" {
  var both = played(:vicuna_pass, "4,2,1")
  both.go_to(:near(:first_fold))
  (first, second) = (open_saved(both), open_tab("/"))
  first.click("Discard")
  first.click("Start over")
  choose_hillside(second, :near(:vicuna_pass))
  expect first.is_visible("Start First Fold over?")
  first.click("Take it down")
  expect second.count(css(".built .section")) == 3

  expect second.texts(css(".chooser")) == ["Vicuña Pass"]
  choose_hillside(second, :near(:first_fold))
  expect second.is_visible("6 left")
}

// A frozen tab misses what other tabs save, so it still shows the hillside that they've left.
test "every control changes the hillside that's shown, and not one that another tab has opened" {
  elsewhere = each(Hillside.near(:vicuna_pass), Hillside.near(:whole_mountain), Hillside.far(242))
  (plan, presses) = each(
    ("", "Discard"),
    ("", "up, enter"),
    ("", "Show a way, Next, Carry on from here"),
    ("-", "Show a way, Next, Carry on from here, Take it down"),
    ("-", "Undo"),
    ("-", "ctrl+z"),
    ("-", "Start over, Take it down"),
    (snug_pen, "Finish"),
    ("- - - - - -", "Play again, Take it down"),
    ("- - - - - -", "Shuffle, Take it down"),
  )
  shown = played(:first_fold, plan)
  tab = open_saved(shown)
  var newer = copy shown
  newer.go_to(elsewhere)
  newer.attempts[elsewhere.name()] = Attempt { moves: [:discard(1)] }
  overwrite_save(tab, json.encode(newer), is_heard: false)

  for press in presses.split_text(", ") {
    if press[0] is 'A'..='Z' { tab.click(press) } else { tab.press_in(css("#map"), press) }
  }

  after = saved_journal(tab)
  expect after.attempts.get(elsewhere.name()) == newer.attempts.get(elsewhere.name())
  expect after.attempts.get("first_fold") != newer.attempts.get("first_fold")
}
