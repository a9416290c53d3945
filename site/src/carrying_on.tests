// "Carry on from here". walkthrough.tests covers looking at a way, and keys.tests holding a key.
import json
import test_tabs { BrowserTab, css, open_tab }
import ./helpers/drawn { sections_drawn }
import ./helpers/gestures { choose_hillside, go_far, lay }
import ./helpers/saves { journal_with, open_saved, overwrite_save, saved_journal, saved_text }
import ./helpers/ways {
  carry, carry_on_from, expect_game, press_next, show_way_by_keys, show_way_to, tally,
}
import ./rules/helpers { game_in, played, section, snug_pen }
import ./rules/journal { Journal }
import ./rules/pieces { Piece }

with test_tabs

// What the chooser says of First Fold's best score, and its stars.
fn first_folds_record(tab: BrowserTab) -> (Text, Int) {
  tab.click(css(".chooser"))
  words = tab.texts(css(".hillside-first_fold small")).join("")
  stars = tab.count(css(".hillside-first_fold .star.earned"))
  tab.click("Close")
  (words, stars)
}

test "carrying on is offered between the two ends of a way, and Close still builds nothing" {
  tab = open_tab("/")
  tab.click("Show a way")
  expect tab.is_disabled(carry)
  for move in 1..=6 {
    press_next(tab, 1)
    expect tab.is_disabled(carry) == (move == 6)
  }

  for _ in 0..3 { tab.click("Back") }
  tab.click("Close")
  expect_game(tab, 69, 6)
  expect tab.count(css(".built .section")) == 0 and tab.is_disabled("Undo")
}

test "carrying on from First Fold's third move leaves the ditch to lay, which scores as usual" {
  tab = open_tab("/")
  carry_on_from(tab, 3)
  expect_game(tab, 69, 3)
  expect tab.count(css(".built .section")) == 8
  expect tab.texts(css(".slot")) == ["Ditch", "Stone wall", "Stone wall"]
  expect game_in(saved_journal(tab)).hand == [Piece("d>d"), Piece("ww"), Piece("w>w")]

  tab.click("Turn")
  lay(tab, 5.5, 3.5)
  expect Set.of(sections_drawn(tab, ".built").filter(built => built.barrier == :ditch))
    == Set.of([section(5, 3, :east, :ditch), section(5, 3, :south, :ditch)])
  expect_game(tab, 114, 2)
  expect first_folds_record(tab) == ("Best: 114", 3)
}

test "carrying on records no best score though the herd is settled, and Finish then does" {
  tab = open_tab("/")
  carry_on_from(tab, 4)
  for _ in 0..2 {
    expect_game(tab, 114, 2)
    expect first_folds_record(tab) == ("Not yet settled", 0)
    tab.reload()
  }

  tab.click("Finish")
  expect first_folds_record(tab) == ("Best: 114", 3)
}

test "the keyboard can carry on, which leaves it on the map, and Undo takes one move at a time" {
  tab = open_saved(played(:fox_country, ""))
  show_way_by_keys(tab, 9)
  tab.press("tab")
  tab.press(each("enter", "space"))
  expect tab.is_focused(css("#map"))
  expect_game(tab, 97, 3)

  tab.press("ctrl+z")
  expect_game(tab, 99, 4)
  for _ in 0..8 { tab.press("ctrl+z") }
  expect_game(tab, 100, 12)
  expect tab.count(css(".built .section")) == 0 and tab.is_disabled("Undo")
}

test "a far hillside that's carried on lasts through a reload, and is listed beside the others" {
  tab = open_tab("/")
  go_far(tab, "117")
  tab.click("Discard")
  go_far(tab, "437")
  carry_on_from(tab, 13)
  tab.reload()
  expect_game(tab, 102, 7)
  expect tab.count(css(".built .section")) == 26
  tab.click("Show a way")
  expect tally(tab).starts_with("Move 0 of 20:")
  tab.click("Close")

  tab.click(css(".chooser"))
  expect tab.texts(css(".played :is(strong, small)"))
    == ["Far Hillside 117", "Not yet settled", "Far Hillside 437", "Not yet settled"]
  tab.click(css(".hillside-far_117"))
  expect tab.is_visible("5 left")
  tab.click("Undo")
  expect tab.is_disabled("Undo")
}

const replace_question = "Replace your game on First Fold with the way up to move 3?"

test "carrying on asks before it drops a move, and a no keeps the game and the place in the way" {
  journal = played(:first_fold, each("7,4,0", "-", "{snug_pen} - -"))
  tab = open_saved(journal)
  before = saved_text(tab)
  carry_on_from(tab, 3)
  expect tab.is_visible(replace_question)
  if each(true, false) { tab.click("Cancel") } else { tab.press("escape") }
  expect saved_text(tab) == before
  expect tally(tab) == "Move 3 of 6: 69 points" and tab.is_focused(carry)

  tab.click(carry)
  tab.click("Take it down")
  expect_game(tab, 69, 3)
  expect tab.is_focused(css("#map"))
  expect saved_text(tab)
    == json.encode(Journal { ..played(:first_fold, "4,2,0 4,4,2,f 4,2,1,f"), best: journal.best })
}

test "carrying on further along the way doesn't ask, however the pieces were posed" {
  tab = open_saved(played(:first_fold, each("4,2,0", "4,2,0 4,4,2,f 4,2,1")))
  carry_on_from(tab, 3)
  expect_game(tab, 69, 3)
  carry_on_from(tab, 5)
  expect_game(tab, 114, 1)
}

test "carrying on unshuffles the pieces, and asks only if a move has been made with them" {
  tab = open_saved(journal_with(:near(:first_fold), seed: 7))
  expect tab.is_visible("Unshuffle")
  has_moved = each(false, true)
  if has_moved { tab.click("Discard") }
  carry_on_from(tab, 3)
  if has_moved { tab.click("Take it down") }
  expect_game(tab, 69, 3)
  expect tab.count(css(".built .section")) == 8 and not tab.is_visible("Unshuffle")
}

test "carrying on asks about a move from another tab that this one hasn't heard of" {
  tab = open_tab("/")
  newer = json.encode(played(:first_fold, "7,4,0"))
  overwrite_save(tab, newer, is_heard: false)
  carry_on_from(tab, 3)
  expect tab.is_visible(replace_question) and saved_text(tab) == newer
}

test "a yes carries on the hillside that was asked about, though another tab has moved on" {
  (first, second) = (open_saved(played(:first_fold, "-")), open_tab("/"))
  carry_on_from(first, 3)
  go_far(second, "117")
  second.click("Discard")
  first.click("Take it down")
  expect second.is_visible("5 left") and second.count(css(".built .section")) == 0

  choose_hillside(second, :near(:first_fold))
  expect_game(second, 69, 3)
}

test "one click too many on Carry on from here neither answers its question nor makes a move" {
  set_time_limit(120s)
  (width, height) = each((320, 568), (390, 844), (568, 320), (844, 390), (1280, 720))
  has_moved = each(false, true)
  tab = open_saved(played(:first_fold, if has_moved { "-" } else { "" }))
  tab.resize(width, height)
  show_way_to(tab, 3)
  tab.double_click(carry)
  expect tab.is_visible(replace_question) == has_moved
  if not has_moved { expect_game(tab, 69, 3) }
}
