import test_tabs { BrowserTab, css, open_tab }
import ./helpers/drawn { attributes }
import ./helpers/gestures { choose_hillside }
import ./helpers/saves { open_saved, saved_text }
import ./rules/helpers { played, snug_pen }

with test_tabs

const as_written: List<Text> = [
  "Stone wall", "Wall and stile", "Stone wall", "Ditch", "Stone wall", "Stone wall",
]

// Four pieces have the same name, so the hand alone often looks the same after a shuffle.
fn deal_shown(tab: BrowserTab) -> List<Text> {
  tab.texts(css(".slot")) + attributes(tab, ".pile li", "aria-label")
}

// First Fold is won with 114 points, and then shuffled.
fn open_shuffled() -> BrowserTab {
  tab = open_saved(played(:first_fold, "{snug_pen} - -"))
  expect not tab.is_visible("Unshuffle")
  tab.click("Shuffle")
  expect tab.is_visible("Shuffle and start First Fold over?")
  tab.click("Take it down")
  expect deal_shown(tab) != as_written
  tab
}

test "Unshuffle is offered on the shuffled hillside alone, through a reload or starting over" {
  tab = open_shuffled()
  shuffled = deal_shown(tab)
  expect tab.is_visible("Unshuffle")
  tab.reload()
  expect tab.is_visible("Unshuffle")

  tab.click("Discard")
  tab.click("Start over")
  tab.click("Take it down")
  for _ in 0..6 { tab.click("Discard") }
  tab.click("Play again")
  tab.click("Take it down")
  expect deal_shown(tab) == shuffled and tab.is_visible("Unshuffle")

  choose_hillside(tab, :near(:vicuna_pass))
  expect tab.is_visible("10 left") and not tab.is_visible("Unshuffle")
}

test "Unshuffle asks, and then deals as written, whether the game is untouched, under way or over" {
  tab = open_shuffled()
  for _ in 0..each(0, 1, 6) { tab.click("Discard") }
  before = saved_text(tab)
  tab.click("Unshuffle")
  expect tab.is_visible("Unshuffle and start First Fold over?")
  tab.click("Cancel")
  expect saved_text(tab) == before

  tab.click("Unshuffle")
  tab.click("Take it down")
  expect tab.is_visible("6 left") and deal_shown(tab) == as_written
  expect not tab.is_visible("Unshuffle")
  tab.click("First Fold")
  expect tab.is_visible("Best: 114")
}

test "the keyboard can unshuffle, and go on playing" {
  tab = open_shuffled()
  tab.press_in("Discard", "tab")
  tab.press("tab")
  expect tab.is_focused("Unshuffle")
  tab.press("enter")
  tab.press_in("Take it down", "enter")
  expect deal_shown(tab) == as_written
  tab.press("n")
  expect tab.texts(css(".slot[aria-pressed=true]")) == ["Wall and stile"]
}

test "Unshuffle and its question fit a small phone" {
  tab = open_shuffled()
  tab.resize(320, 568)
  expect not tab.overflows_horizontally(css("html, .offer"))
  tab.click("Unshuffle")
  question = tab.bounding_box(css("dialog"))
  expect question.x >= 0.0 and question.x + question.width <= 320.0
}

test "a yes unshuffles the hillside that was asked about, though another tab has moved on" {
  (first, second) = (open_shuffled(), open_tab("/"))
  first.click("Unshuffle")
  choose_hillside(second, :near(:vicuna_pass))
  second.click("Discard")
  first.click("Take it down")
  expect second.is_visible("9 left")

  expect second.texts(css(".chooser")) == ["Vicuña Pass"]
  choose_hillside(second, :near(:first_fold))
  expect deal_shown(second) == as_written
}
