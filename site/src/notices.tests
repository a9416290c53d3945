import test_tabs { BrowserTab, css, open_blank_tab, open_tab }

with test_tabs

const key = "walls-with-small-doors"
const unreadable = "Your saved games couldn't be read, so you're starting afresh."

fn open_with_text(saved: Str) -> BrowserTab {
  tab = open_blank_tab()
  tab.store(:local, key, saved)
  tab.visit("/")
  tab
}

fn notices(tab: BrowserTab) -> List<Text> { tab.texts(css(".notice")) }

test "a save that can't be read is reported until the page next saves" {
  tab = open_with_text(`{"hillside":`)
  expect notices(tab) == [unreadable] and tab.is_visible("6 left")
  tab.reload()
  expect notices(tab) == [unreadable]

  tab.click("Discard")
  expect notices(tab) == []
  tab.reload()
  expect notices(tab) == [] and tab.is_visible("5 left")
}

test "a first visit has no notice" { expect notices(open_tab("/")) == [] }
