import test_tabs { css, open_tab, role, wait }
import ./rules/helpers { played }
import ./steps { open_saved }

with test_tabs

test "the keyboard finds out the name of a piece to come, as the mouse does" {
  tab = open_tab("/")
  tab.hover(css(".pile li:first-child"))
  wait(1s)
  expect tab.texts(role(:tooltip)) == ["Ditch"]

  tab.hover(css("h1"))
  tab.press_in("Discard", "tab")
  wait(1s)
  expect tab.texts(role(:tooltip)) == ["Ditch"]
}

test "the arrows name every piece to come, even those that didn't fit on the line" {
  tab = open_saved(played(:fox_country, ""))
  tab.press_in("Discard", "tab")
  var names = List<Text>()
  for _ in 0..9 {
    wait(1s)
    names.append(tab.texts(role(:tooltip)))
    tab.press("right")
  }

  expect tab.bounding_box(css(".pile li:last-child")).overlaps(tab.bounding_box(css(".pile ol")))
  expect names == [
    "Ditch", "Wall and creep hole", "Ditch and low gap", "Wall and gate", "Stone wall",
    "Wall and stile", "Ditch", "Creep hole", "Ditch",
  ]
}

test "a piece keeps its turn while it's held, and the next is picked up as it's shown" {
  tab = open_tab("/")
  first_span = css(".slot:nth-child(2) svg > g:first-of-type")
  as_dealt = tab.attribute(first_span, "transform")
  tab.click("Turn")
  tab.click("Wall and stile")
  expect tab.attribute(first_span, "transform") == as_dealt

  tab.click("Turn")
  tab.click("Wall and stile")
  expect tab.attribute(first_span, "transform") != as_dealt
}
