import json
import test_tabs { BrowserTab, css, open_blank_tab, open_tab }
import ./rules/helpers { played }

with test_tabs

const key = "walls-with-small-doors"
const unreadable = "Your saved games couldn't be read, so you're starting afresh."

fn open_with_text(saved: Str) -> BrowserTab {
  tab = open_blank_tab()
  tab.store(:local, key, saved)
  tab.visit("/")
  tab
}

fn notices(tab: BrowserTab) -> List<Text> { tab.texts(css(".notice")) }

test "a save that can't be read is reported until the page next saves" {
  tab = open_with_text(`{"hillside":`)
  expect notices(tab) == [unreadable] and tab.is_visible("6 left")
  tab.press("ctrl+z")
  tab.reload()
  expect notices(tab) == [unreadable]

  tab.click("Discard")
  expect notices(tab) == []
  tab.reload()
  expect notices(tab) == [] and tab.is_visible("5 left")
}

test "a first visit has no notice" { expect notices(open_tab("/")) == [] }

test "however a save is damaged, either its game is shown or the player is told" {
  whole = json.encode(played(:first_fold, "4,2,0"))
  saved = each(
    whole,
    "",
    "null",
    "[]",
    whole[..1],
    whole[..whole.size / 2],
    whole[..whole.size - 1],
    whole + "x",
    whole.replace("first_fold", "lost_valley"),
    whole.replace("lay", "dig"),
    whole.replace(`"turns":0`, `"turns":4`),
    whole.replace(`"x":4`, `"x":"4"`),
  )
  tab = open_with_text(saved)
  expect tab.is_visible(if saved == whole { "5 left" } else { "6 left" })
  expect notices(tab) == if saved == whole { [] } else { [unreadable] }
}

test "the notice stays if the new game couldn't be saved" {
  tab = open_with_text("rubble")
  tab.set_storage_full(true)
  tab.click("Discard")
  expect notices(tab) == [unreadable]
}
