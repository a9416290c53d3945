// Stepping through "Show a way", and carrying on from it.
import test_tabs { BrowserTab, css }

pub const carry = "Carry on from here"

pub fn tally(tab: BrowserTab) -> Text { tab.texts(css(".tally")).join("") }

pub fn press_next(tab: BrowserTab, times: Int) {
  for _ in 0..times { tab.click(css("dialog button", text: "Next")) }
}

pub fn show_way_to(tab: BrowserTab, move: Int) {
  tab.click("Show a way")
  press_next(tab, move)
}

// Next has the focus when a way opens, so each Enter is one move.
pub fn show_way_by_keys(tab: BrowserTab, presses: Int) {
  tab.press_in("Show a way", "enter")
  for _ in 0..presses { tab.press("enter") }
}

pub fn carry_on_from(tab: BrowserTab, move: Int) {
  show_way_to(tab, move)
  tab.click(carry)
}

// The way has closed, and the player is back at a game with this score and this many pieces.
pub fn expect_game(tab: BrowserTab, points: Int, left: Int) {
  expect tab.count(css("dialog")) == 0
  expect tab.texts(css(".total")) == ["{points} points"] and tab.is_visible("{left} left")
}
