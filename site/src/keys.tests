import test_tabs { BrowserTab, css, open_tab }
import ./helpers/gestures { aim, aim_by_touch, hold_key, hold_key_while_aiming }
import ./helpers/saves { first_folds_save, open_saved }
import ./helpers/ways { carry, carry_on_from, expect_game, show_way_by_keys }
import ./rules/helpers { played, snug_pen }
import ./rules/journal { Journal }

with test_tabs

fn press_all(tab: BrowserTab, names: Str) {
  for name in names.words() { tab.press_in(css("#map"), name) }
}

test "a pen can be built with the keyboard alone" {
  tab = open_tab("/")

  // This builds a pen of two squares by two, with a stile on the east and a ditch on the west.
  press_all(tab, "up left enter")
  press_all(tab, "r r up left down enter")
  press_all(tab, "n r f r r r up down enter")
  press_all(tab, "r r r up left enter")
  expect tab.texts(css(".herd-red .reason")) == ["Too little grass: 4 tufts for 5 alpacas"]
  press_all(tab, "ctrl+z")
  expect tab.is_visible("3 left")
}

test "the right arrow takes back the left" {
  tab = open_tab("/")
  first_span = css(".held .section:first-child")
  press_all(tab, "up")
  start = tab.attribute(first_span, "transform")
  press_all(tab, "left")
  expect tab.attribute(first_span, "transform") != start
  press_all(tab, "right")
  expect tab.attribute(first_span, "transform") == start
}

test "Enter lays nothing until the piece is on the map, or once it's been taken off" {
  tab = open_tab("/")
  press_all(tab, "enter up escape enter")
  expect tab.is_visible("6 left")
  press_all(tab, "up enter enter")
  expect tab.is_visible("5 left")
}

test "V goes round the lenses" {
  tab = open_tab("/")
  press_all(tab, "v v")
  expect tab.texts(css("[aria-selected=true]")) == ["Vicuña"]
  press_all(tab, "v v")
  expect tab.texts(css("[aria-selected=true]")) == ["Landscape"]
}

test "the keys build nothing once the game is over" {
  tab = open_tab("/")
  for _ in 0..6 { tab.click("Discard") }
  press_all(tab, "n r f up enter")
  expect tab.count(css("#map .section")) == 0
}

test "Enter or Space that's held on the map lays one piece" {
  tab = open_tab("/")
  tab.focus(css("#map"))
  for (key, x, left) in [("enter", 2.0, 5), ("space", 6.0, 4)] {
    aim(tab, x, 5.0)
    hold_key_while_aiming(tab, key, x, 5.0)
    expect tab.texts(css(".hand header .muted")) == ["{left} left"]
  }
}

test "an arrow that's held keeps moving the piece" {
  tab = open_tab("/")
  first_span = css(".held .section:first-child")
  press_all(tab, "up left left left")
  pressed_thrice = tab.attribute(first_span, "transform")

  press_all(tab, "escape up")
  hold_key(tab, "left", repeats: 2)
  expect tab.attribute(first_span, "transform") == pressed_thrice
}

// These are the controls that make a move, or that can leave the focus on something that does.
table Control     | target: Literal            | moves: Int | best: Int? {
  map             | "#map"                     | 5          | 114
  discard         | ".tools button:last-child" | 5          | 114
  finish          | ".progress button"         | 5          | 114
  lay_it_here     | ".hand .primary"           | 5          | 114
  carry_on        | ".carry-on"                | 4          | none
  yes_to_carry_on | "dialog .danger"           | 3          | none
}

test "however long a key is held on a control, it saves just what one press does" {
  set_time_limit(120s)
  (control, key) = (each(Control.all), each("enter", "space"))
  tab = open_saved(Journal { ..played(:first_fold, snug_pen), best: Map() })
  if control == :lay_it_here { aim_by_touch(tab, 2.0, 5.0) } else { aim(tab, 2.0, 5.0) }
  if control is :carry_on | :yes_to_carry_on {
    show_way_by_keys(tab, control.moves)
    if control == :yes_to_carry_on { tab.press_in(carry, "enter") }
  }

  tab.focus(css(control.target))
  if control == :lay_it_here {
    // A mouse over the map would take that button away.
    hold_key(tab, key)
  } else {
    hold_key_while_aiming(tab, key, 2.0, 5.0)
  }

  expect first_folds_save(tab) == (control.moves, control.best)
}

test "Enter that's held on Carry on from here lays nothing under a moving mouse" {
  tab = open_tab("/")
  aim(tab, 2.0, 5.0)
  show_way_by_keys(tab, 4)
  tab.focus(carry)
  hold_key_while_aiming(tab, "enter", 2.0, 5.0)
  expect_game(tab, 114, 2)
  expect first_folds_save(tab) == (4, none)

  tab.press("enter")
  expect_game(tab, 114, 1)
}

test "Enter that's held on Carry on from here doesn't lay a piece that was already on the map" {
  tab = open_tab("/")
  carry_on_from(tab, 2)
  tab.hover(css("h1"))
  tab.press("up")
  expect tab.count(css(".held")) == 1

  show_way_by_keys(tab, 2)
  tab.focus(carry)
  hold_key(tab, "enter")
  expect_game(tab, 69, 4)
  expect first_folds_save(tab) == (2, none)
}
