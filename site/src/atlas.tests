import test_tabs { css, open_tab }
import ./helpers/gestures { choose_hillside }
import ./helpers/saves { open_saved }
import ./rules/journal { Journal }

with test_tabs

test "each hillside keeps its own game" {
  tab = open_tab("/")
  tab.click("Discard")
  choose_hillside(tab, :near(:vicuna_pass))
  expect tab.is_visible("10 left") and tab.is_disabled("Undo")
  tab.reload()
  expect tab.texts(css(".chooser")) == ["Vicuña Pass"]
  choose_hillside(tab, :near(:first_fold))
  expect tab.is_visible("5 left")
}

test "each hillside's best score is rated by its own targets" {
  tab = open_saved(Journal { best: Map.of(Near.all, hillside => ("{hillside.name}", 210)) })
  tab.click(css(".chooser"))
  expect Near.all.map(hillside => tab.count(css(".hillside-{hillside.name} .star.earned")))
    == [3, 3, 2, 2, 2, 1]
}

test "the largest hillside lists its four herds and both wild ranges" {
  tab = open_tab("/")
  choose_hillside(tab, :near(:whole_mountain))
  expect tab.texts(css("#map .flag")) == ["6", "5", "4", "7"]

  // Ten of the 77 squares are crags.
  expect tab.texts(css(".points")) == ["0", "0", "0", "0", "67", "33"]
}
