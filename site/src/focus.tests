import test_tabs { css, open_tab }
import ./helpers/gestures { aim_by_touch, choose_hillside, hold_key, open_touch_screen }
import ./helpers/saves { open_saved, open_with_a_pen }
import ./helpers/ways { carry_on_from }
import ./rules/helpers { played, snug_pen }

with test_tabs

test "Enter that's held on Finish leaves the focus on the result, a Tab from its first button" {
  tab = open_tab("/")
  carry_on_from(tab, 4)
  tab.focus("Finish")
  hold_key(tab, "enter")
  expect tab.texts(css(".total")) == ["114 points"] and tab.count(css(".ending .star.earned")) == 3
  expect tab.texts(css(".chooser")) == ["First Fold"] and tab.is_focused(css(".ending"))

  tab.press("tab")
  expect tab.is_focused("On to Vicuña Pass")
}

test "the last Discard leaves the focus on the result, and a reload doesn't" {
  tab = open_tab("/")
  tab.focus("Discard")
  for _ in 0..6 { tab.press("enter") }
  expect tab.texts(css(".ending h2")) == ["Night falls on a restless herd"]
  expect tab.is_focused(css(".ending")) and tab.count(css("dialog")) == 0

  tab.press("tab")
  expect tab.is_focused("Play again")

  tab.reload()
  expect tab.is_visible(css(".ending")) and not tab.is_focused(css(".ending"))
}

// These are all the controls that can end a game.
table LastPress | target: Literal            | then_focused: Literal {
  finish        | ".progress button"         | ".ending"
  discard       | ".tools button:last-child" | ".ending"
  map           | "#map"                     | "#map"
  lay_it_here   | ".hand .primary"           | "#map"
}

test "however a game is ended, the focus is on the result, or on the map if a piece was laid" {
  set_time_limit(120s)
  last = each(LastPress.all)
  tab = open_with_a_pen()
  if last == :lay_it_here { tab.tap(css("#map")) } else { tab.press_in(css("#map"), "up") }
  if each(some("enter"), some("space"), none) is some(key) {
    tab.press_in(css(last.target), key)
  } else {
    tab.click(css(last.target))
  }

  expect tab.is_visible(css(".ending")) and tab.is_focused(css(last.then_focused))
}

test "a result doesn't take the focus unless this tab has just ended its game" {
  tab = open_tab("/")
  tab.press_in("Discard", "enter")
  expect tab.is_focused("Discard")

  tab.focus("Show a way")
  other = open_tab("/")
  for _ in 0..5 { other.click("Discard") }
  expect tab.is_visible(css(".ending")) and tab.is_focused("Show a way")

  choose_hillside(tab, :near(:vicuna_pass))
  choose_hillside(tab, :near(:first_fold))
  expect tab.is_visible(css(".ending")) and tab.is_focused(css(".chooser"))
}

test "laying the last piece on a phone gives the map the focus, and doesn't scroll to it" {
  tab = open_touch_screen(390, 800, saved: played(:first_fold, "{snug_pen} -"))
  aim_by_touch(tab, 2.5, 5.5)
  top = tab.bounding_box(css("h1")).y
  tab.scroll_by(css("h1"), 0.0, 200.0)
  expect tab.bounding_box(css("h1")).y == top - 200.0

  tab.tap("Lay it here")
  expect tab.is_visible(css(".ending")) and tab.texts(css(".total")) == ["114 points"]
  expect tab.texts(css(".goal")) == ["That's all three stars."]
  expect tab.is_focused(css("#map")) and tab.bounding_box(css("h1")).y == top - 200.0
}

test "on a phone, carrying on brings the map back into view, with the focus" {
  set_time_limit(120s)
  has_moved = each(false, true)
  tab = open_saved(played(:first_fold, if has_moved { "-" } else { "" }))
  tab.resize(320, 568)
  carry_on_from(tab, 3)
  if has_moved { tab.click("Take it down") }

  // The browser scrolls by whole pixels, and the map's top may lie between two.
  map = tab.bounding_box(css("#map"))
  expect tab.is_focused(css("#map")) and map.y.round() >= 0.0 and map.y + map.height <= 568.0
}
