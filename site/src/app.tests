import test_tabs { css, open_tab }
import ./helpers/saves { open_saved }
import ./rules/helpers { played, snug_pen }

with test_tabs

test "whatever has a tooltip can take the keyboard's focus" {
  tab = open_saved(played(:first_fold, each("", snug_pen, "- - - - - -")))
  if each(none, some("First Fold"), some("How to play")) is some(dialog) { tab.click(dialog) }
  expect tab.count(css("button[data-tip]")) > 0
  expect tab.count(css("[data-tip]:not(button):not([tabindex])")) == 0
}

test "clicking at random breaks nothing" {
  set_time_limit(120s)
  tab = open_tab("/")
  expect tab.run_random_steps(60) succeeds
}
