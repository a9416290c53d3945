import test_tabs { css, open_tab }

with test_tabs

test "the guide says who gets past each barrier" {
  tab = open_tab("/")
  tab.click("How to play")
  expect tab.texts(css(".entry")) == [
    "Stone wall", "nobody",
    "Ditch", "vicuñas and foxes",
    "Low gap", "viscachas and foxes",
    "Creep hole", "viscachas",
    "Stile", "herders",
    "Gate", "alpacas and herders",
  ]
  tab.click("Close")
  expect tab.count(css(".entry")) == 0
}

test "the guide gives the points that the score's own tests expect" {
  tab = open_tab("/")
  tab.click("How to play")
  expect tab.texts(css("dialog li b")) == ["5", "10", "15", "8", "1", "1"]
  expect tab.has_text(css(".halves"), "less 2 for each spare tuft")
}

test "the guide mentions Show a way, and carrying on from it" {
  tab = open_tab("/")
  tab.click("How to play")
  expect tab.has_text(css(".halves"), "“Show a way” steps through one way to three stars")
  expect tab.has_text(css(".halves"), "“Carry on from here”")
}

test "the guide says that a herd is called in, and how the rim works" {
  tab = open_tab("/")
  tab.click("How to play")
  for rule in [
    "A herd lives at its fold, and is called in before a piece is laid.",
    "An alpaca can stray off the rim, but nobody comes in or goes round that way.",
  ] {
    expect tab.has_text(css(".halves"), rule)
  }
}
