import test_tabs { css, open_tab }
import ./helpers { lit_tubes }

with test_tabs

test "the page opens on a lit sign, and a cleared wall invites writing" {
  tab = open_tab("/")
  expect lit_tubes(tab) > 3 and not tab.is_visible("Write your name here")
  tab.click("Clear the wall")
  expect lit_tubes(tab) == 0 and tab.is_visible("Write your name here")
  expect tab.is_disabled("Clear the wall")
}

test "the page fits a phone" {
  tab = open_tab("/")
  tab.resize(360, 740)
  expect not tab.overflows_horizontally(css("html"))
  expect tab.bounding_box(css(".sheet")).width >= 340.0
  for label in ["Add heart", "Clear the wall"] { tab.click(label) }
  expect tab.is_visible("Bring back my sign") and not tab.overflows_horizontally(css("html"))
}

test "the page stands up to random use" {
  set_time_limit(120s)
  open_tab("/").run_random_steps(80)
}
