import test_tabs { css, open_tab, role, wait }

with test_tabs

test "the keyboard finds out the name of a piece to come, as the mouse does" {
  tab = open_tab("/")
  tab.hover(css(".pile li:first-child"))
  wait(1s)
  expect tab.texts(role(:tooltip)) == ["Ditch"]

  tab.hover(css("h1"))
  tab.press_in("Discard", "tab")
  wait(1s)
  expect tab.texts(role(:tooltip)) == ["Ditch"]
}
