import json
import test_tabs { BrowserTab, css, open_tab }
import ./helpers/gestures { choose_hillside, go_far, hold, lay }
import ./helpers/saves { journal_with, open_saved, open_with_text, saved_text }
import ./rules/game { Move }
import ./rules/helpers { played }

with test_tabs

const unreadable = "Your saved games couldn't be read, so you're starting afresh."
const cut_short = "Part of this game couldn't be replayed."

// No hand has an eighth slot.
const refused_second: List<Move> = [:discard(0), :discard(7), :discard(0)]

fn notices(tab: BrowserTab) -> List<Text> { tab.texts(css(".notice")) }

test "a save that can't be read is reported until the page next saves" {
  tab = open_with_text(`{"hillside":`)
  expect notices(tab) == [unreadable] and tab.is_visible("6 left")
  tab.press("ctrl+z")
  tab.reload()
  expect notices(tab) == [unreadable]

  tab.click("Discard")
  expect notices(tab) == []
  tab.reload()
  expect notices(tab) == [] and tab.is_visible("5 left")
}

test "a first visit has no notice" { expect notices(open_tab("/")) == [] }

test "however a save is damaged, either its game is shown or the player is told" {
  whole = json.encode(played(:first_fold, "4,2,0"))
  saved = each(
    whole,
    "",
    "null",
    "[]",
    whole[..1],
    whole[..whole.size / 2],
    whole[..whole.size - 1],
    whole + "x",
    whole.replace("first_fold", "lost_valley"),
    whole.replace("lay", "dig"),
    whole.replace(`"attempts"`, `"far":500,"attempts"`),
    whole.replace(`"turns":0`, `"turns":4`),
    whole.replace(`"x":4`, `"x":"4"`),
  )
  tab = open_with_text(saved)
  expect tab.is_visible(if saved == whole { "5 left" } else { "6 left" })
  expect notices(tab) == if saved == whole { [] } else { [unreadable] }
}

test "the notice stays if the new game couldn't be saved" {
  tab = open_with_text("rubble")
  tab.set_storage_full(true)
  tab.click("Discard")
  expect notices(tab) == [unreadable]
}

test "play goes on while the storage is full, and the next save has the move that was missed" {
  not_saved = "Your changes couldn't be saved on this device."
  tab = open_tab("/")
  tab.set_storage_full(true)
  tab.click("Discard")
  expect tab.is_visible("5 left") and tab.is_visible(not_saved)

  tab.set_storage_full(false)
  tab.click("Discard")
  expect not tab.is_visible(not_saved)
  tab.reload()
  expect tab.is_visible("4 left")
}

test "a game stops before a refused move, and only its own hillside says so" {
  tab = open_saved(journal_with(:near(:first_fold), refused_second))
  expect tab.is_visible("5 left") and notices(tab) == [cut_short]
  choose_hillside(tab, :near(:vicuna_pass))
  tab.click("Discard")
  expect notices(tab) == []
  choose_hillside(tab, :near(:first_fold))
  expect tab.is_visible("5 left") and notices(tab) == [cut_short]
}

test "a far hillside's game stops before a refused move too, and the next one says nothing" {
  tab = open_saved(journal_with(:far(242), refused_second))
  expect tab.is_visible("9 left") and notices(tab) == [cut_short]
  go_far(tab, "243")
  expect notices(tab) == []
  choose_hillside(tab, :far(242))
  expect tab.is_visible("9 left") and notices(tab) == [cut_short]
  tab.click("Undo")
  expect tab.is_visible("10 left") and notices(tab) == [] and tab.is_disabled("Undo")
}

test "a move, an undo or a fresh start acts on the game as shown, and drops the rest for good" {
  (presses, left) = each(("Undo", 6), ("Discard", 4), ("Start over, Take it down", 6))
  var journal = journal_with(:near(:first_fold), refused_second)
  journal.best["first_fold"] = 114
  tab = open_saved(journal)
  for press in presses.split_text(", ") { tab.click(press) }
  for _ in 0..2 {
    expect tab.is_visible("{left} left") and notices(tab) == []
    expect tab.is_disabled("Undo") == (left == 6)
    tab.reload()
  }

  tab.click("First Fold")
  expect tab.is_visible("Best: 114")
}

test "a game whose first move is refused has nothing to undo" {
  tab = open_saved(journal_with(:near(:first_fold), [:discard(7), :discard(0)]))
  expect tab.is_visible("6 left") and notices(tab) == [cut_short] and tab.is_disabled("Undo")
  tab.press("ctrl+z")
  expect notices(tab) == [cut_short]

  (presses, left) = each(("Discard", 5), ("Start over, Take it down", 6))
  for press in presses.split_text(", ") { tab.click(press) }
  expect tab.is_visible("{left} left") and notices(tab) == []
}

test "neither notice covers the map, the hand or the warning about water, on a desk or a phone" {
  tab = if each(true, false) {
    open_with_text("rubble")
  } else {
    open_saved(journal_with(:near(:first_fold), [:discard(7)]))
  }

  for (width, height) in [(1280, 800), (360, 740)] {
    tab.resize(width, height)
    notice = tab.bounding_box(css(".notice"))
    expect notice.y + notice.height <= F64(height)
    expect not tab.bounding_boxes(css("#map, .hand, .advice")).any(box => box.overlaps(notice))
  }
}

test "a piece that's refused for water is warned of, and leaves the notice and the save alone" {
  corner = played(:first_fold, "7,4,0").attempt_on(:near(:first_fold)).moves
  tab = open_saved(journal_with(:near(:first_fold), corner + [:discard(7)]))
  before = saved_text(tab)
  hold(tab, 1, turns: 2)
  lay(tab, 8.5, 4.5)
  expect tab.is_visible("Not here: that would leave the herder with no route to water.")
  expect notices(tab) == [cut_short] and saved_text(tab) == before
}
