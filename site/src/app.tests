import test_tabs { css, open_tab }
import ./helpers/saves { open_saved }
import ./rules/helpers { played, snug_pen }

with test_tabs

test "whatever has a tooltip can take the keyboard's focus" {
  tab = open_saved(played(:first_fold, each("", snug_pen, "- - - - - -")))
  if each(none, some("First Fold"), some("How to play")) is some(dialog) { tab.click(dialog) }
  expect tab.count(css("button[data-tip]")) > 0
  expect tab.count(css("[data-tip]:not(button):not([tabindex])")) == 0
}

test "clicking at random breaks nothing" {
  set_time_limit(120s)
  tab = open_tab("/")
  expect tab.run_random_steps(60) succeeds
}

test "README.md's first game goes as it says" {
  tab = open_tab("/")
  expect tab.texts(css(".total")) == ["69 points"]
  for _ in 0..5 { tab.press("tab") }
  expect tab.is_focused(css("#map"))

  for keys in [
    "up up left enter",
    "n f r r up down left enter",
    "n r up left left enter",
    "n r up",
  ] {
    for key in keys.words() { tab.press(key) }
  }

  expect tab.texts(css(".advice")) == ["Red herd would settle. You'd gain 45 points."]
  tab.press("enter")
  expect tab.texts(css(".total")) == ["114 points"]
  expect tab.texts(css(".reason"))
    == ["5 settled +25", "Snug +10", "5-step walk +10", "An unbroken range of 69 squares"]
  expect tab.texts(css(".goal")) == ["That's all three stars."]

  tab.click("Finish")
  expect tab.is_visible("You scored 114, and your best here is 114.")
  expect tab.is_visible("On to Vicuña Pass")
}
