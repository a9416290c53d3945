import test_tabs { css, open_tab, role, wait }
import ./helpers/gestures { hold }
import ./helpers/saves { open_saved }
import ./rules/helpers { played }

with test_tabs

test "the hand says who the held piece lets through" {
  tab = open_tab("/")
  expect tab.is_visible("A stone wall lets nobody through.")
  tab.click("Wall and stile")
  expect tab.is_visible("A stile lets herders through.")
}

test "a piece with two kinds of opening has a line for each" {
  tab = open_saved(played(:fox_country, ""))
  for _ in 0..3 { tab.click("Discard") }
  expect tab.texts(css(".slot[aria-pressed=true]")) == ["Ditch and low gap"]
  expect tab.texts(css(".piece-note p"))
    == ["A ditch lets vicuñas and foxes through.", "A low gap lets viscachas and foxes through."]
}

test "when the hand loses the slot that was chosen, its last piece is held" {
  tab = open_tab("/")
  for _ in 0..3 { tab.click("Discard") }
  hold(tab, 3)
  tab.click("Discard")
  expect tab.texts(css(".slot")) == ["Stone wall", "Wall and stile"]
  expect tab.texts(css(".slot[aria-pressed=true]")) == ["Wall and stile"]
  tab.press("n")
  expect tab.texts(css(".slot[aria-pressed=true]")) == ["Stone wall"]
}

test "the keyboard finds out the name of a piece to come, as the mouse does" {
  tab = open_tab("/")
  tab.hover(css(".pile li:first-child"))
  wait(1s)
  expect tab.texts(role(:tooltip)) == ["Ditch"]

  tab.hover(css("h1"))
  tab.press_in("Discard", "tab")
  wait(1s)
  expect tab.texts(role(:tooltip)) == ["Ditch"]
}

test "the arrows name every piece to come, even those that didn't fit on the line" {
  tab = open_saved(played(:fox_country, ""))
  tab.press_in("Discard", "tab")
  var names = List<Text>()
  for _ in 0..9 {
    wait(1s)
    names.append(tab.texts(role(:tooltip)))
    tab.press("right")
  }

  expect tab.bounding_box(css(".pile li:last-child")).overlaps(tab.bounding_box(css(".pile ol")))
  expect names == [
    "Ditch", "Wall and creep hole", "Ditch and low gap", "Wall and gate", "Stone wall",
    "Wall and stile", "Ditch", "Creep hole", "Ditch",
  ]
}

test "the arrows go both ways along the pieces to come, and stop at each end" {
  tab = open_tab("/")
  tab.press_in("Discard", "tab")
  for (key, place) in [("left", 1), ("right", 2), ("right", 3), ("right", 3), ("left", 2)] {
    tab.press(key)
    expect tab.is_focused(css(".pile li:nth-child({place})"))
  }
}

test "a piece keeps its turn while it's held, and the next is picked up as it's shown" {
  tab = open_tab("/")
  first_span = css(".slot:nth-child(2) svg > g:first-of-type")
  as_dealt = tab.attribute(first_span, "transform")
  tab.click("Turn")
  tab.click("Wall and stile")
  expect tab.attribute(first_span, "transform") == as_dealt

  tab.click("Turn")
  tab.click("Wall and stile")
  expect tab.attribute(first_span, "transform") != as_dealt
}

test "the held piece is shown turned in the hand" {
  tab = open_tab("/")
  hold(tab, 3, turns: 1)
  expect tab.attribute(css(".slot[aria-pressed=true] svg > g:first-of-type"), "transform")
    == "translate(0 -72) rotate(90)"
}
