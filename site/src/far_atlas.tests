import test_tabs { BrowserTab, css, open_tab }
import ./helpers/gestures { go_far }
import ./helpers/saves { open_saved }
import ./rules/far { far_numbers }
import ./rules/journal { Journal }

with test_tabs

const refusal = "Choose a number from 100 to 499."

fn open_title(tab: BrowserTab) -> Text { tab.texts(css(".chooser")).join("") }

fn listed(tab: BrowserTab) -> List<Text> {
  tab.click(css(".chooser"))
  titles = tab.texts(css(".played strong"))
  tab.click("Close")
  titles
}

// The map, who lives where, the pieces in their order, and the score.
fn all_shown(tab: BrowserTab) -> List<Text?> {
  patches = [".rubble", ".tussock", ".meadow", ".water"].map(kind => tab.attribute(css(kind), "d"))
  pile = List.filled_by(
    tab.count(css(".pile li")),
    i => tab.attribute(css("#to-come-{i}"), "aria-label"),
  )
  patches + pile + [some(tab.screen())]
}

test "a number opens its hillside, which is the same in a browser that has played others" {
  tab = open_tab("/")
  go_far(tab, " 242 ")
  expect open_title(tab) == "Far Hillside 242" and tab.count(css("dialog")) == 0
  expect tab.count(css("#map .herd")) == 2 and tab.count(css("#map .settled")) == 0
  expect tab.texts(css("[role=tab]")) == ["Landscape", "Alpaca", "Vicuña", "Viscacha", "Herder"]

  other = open_tab("/", browser: "phone")
  for number in ["499", "241"] {
    other.click("Discard")
    go_far(other, number)
  }

  expect all_shown(other) != all_shown(tab)
  go_far(other, "242")
  expect all_shown(other) == all_shown(tab)
}

test "anything but a number in range is refused, and the open hillside stays" {
  tab = open_tab("/")
  tab.click("First Fold")
  for typed in ["99", "500", "", "0242", "2.5", "24x"] {
    tab.type("Far hillside number", typed)
    expect not tab.is_visible(refusal)
    tab.click("Go")
    expect tab.is_visible(refusal) and open_title(tab) == "First Fold"
  }

  tab.type("Far hillside number", "499")
  tab.press("enter")
  expect open_title(tab) == "Far Hillside 499"
}

test "those with a move are listed in order, until they're started over" {
  tab = open_tab("/")
  expect listed(tab) == []
  for number in ["301", "117"] {
    go_far(tab, number)
    tab.click("Discard")
  }

  go_far(tab, "250")
  tab.reload()
  expect open_title(tab) == "Far Hillside 250"
  expect listed(tab) == ["Far Hillside 117", "Far Hillside 301"]

  tab.click(css(".chooser"))
  tab.click("Surprise me")
  expect open_title(tab).starts_with("Far Hillside ")
  expect not ["117", "250", "301"].any(number => open_title(tab).ends_with(number))

  tab.click(css(".chooser"))
  expect tab.texts(css(".played small")) == ["Not yet settled", "Not yet settled"]
  tab.click(css(".hillside-far_301"))
  tab.click("Start over")
  expect tab.is_visible("Start Far Hillside 301 over?")
  tab.click("Take it down")
  expect listed(tab) == ["Far Hillside 117"]
  go_far(tab, "117")
  expect tab.is_visible("5 left") and not tab.is_disabled("Undo")
}

test "one that's been won stays listed, with its best and its stars, after Play again or Shuffle" {
  var journal = Journal { far: 199 }
  for step in Hillside.far(199).way().steps { journal.play(:far(199), step.move) }
  tab = open_saved(journal)
  again = each("Play again", "Shuffle")
  tab.click(again)
  tab.click("Take it down")
  expect tab.is_visible("Unshuffle") == (again == "Shuffle")

  tab.click(css(".chooser"))
  expect tab.texts(css(".played :is(strong, small)")) == ["Far Hillside 199", "Best: 111"]
  expect tab.count(css(".played .star.earned")) == 3
  tab.click("Close")
  go_far(tab, "198")
  expect not tab.is_visible("Unshuffle")
}

// The way on 100 totals 117, so its targets are 105 and 113.
test "a best score is rated by its own hillside's targets" {
  (best, stars) = each((104, 1), (105, 2), (112, 2), (113, 3))
  tab = open_saved(Journal { best: Map.of(["far_100"], name => ("{name}", best)) })
  tab.click(css(".chooser"))
  expect tab.count(css(".played .star.earned")) == stars
}

test "Surprise me opens the only one that's left, and is then disabled" {
  others = far_numbers().filter(number => number != 333)
  tab = open_saved(Journal { best: Map.of(others, number => ("far_{number}", 100)) })
  tab.click(css(".chooser"))
  expect tab.count(css(".played button")) == 399
  tab.click("Surprise me")
  expect open_title(tab) == "Far Hillside 333"
  tab.click(css(".chooser"))
  expect tab.is_disabled("Surprise me")
}

test "the keyboard can reach the field, Go, Surprise me and the list, all on a small phone" {
  tab = open_tab("/")
  go_far(tab, "499")
  tab.click("Discard")
  go_far(tab, "400")
  tab.click("Discard")
  tab.resize(320, 568)
  expect not tab.overflows_horizontally(css("html"))

  tab.press_in(css(".chooser"), "enter")
  for _ in 0..7 { tab.press("tab") }
  expect tab.is_focused("Far hillside number")
  tab.press("enter")
  expect tab.is_visible(refusal) and not tab.overflows_horizontally(css("dialog"))
  for _ in 0..4 { tab.press("tab") }
  tab.press("enter")
  expect open_title(tab) == "Far Hillside 499"
}
