import test_tabs { css }
import ./helpers { lines_at, lit_tubes, open_empty_wall }

with test_tabs

test "typed words are set in the chosen color, and the field is cleared" {
  tab = open_empty_wall()
  expect tab.is_disabled("Add")
  tab.click("Aqua")
  tab.type("Or type some words", " Hi ")
  tab.press("enter")
  expect tab.value("Or type some words") == ""

  // The H has three strokes, and the i has two.
  expect lines_at(tab, ".lit path").size == 5
  expect tab.attribute(css(".lit path"), "stroke") == "#19e0f0"
}

test "a letter that the alphabet lacks is named, and the words are kept to mend" {
  tab = open_empty_wall()
  tab.type("Or type some words", "5€")
  tab.click("Add")
  expect tab.is_visible("There's no “€” in this alphabet, but you could draw one.")
  expect tab.value("Or type some words") == "5€" and lit_tubes(tab) == 0
  tab.type("Or type some words", "5")
  expect not tab.is_visible(css("[role=alert].danger"))
}

test "a picture that's added twice lands in two places" {
  tab = open_empty_wall()
  tab.click("Add heart")
  tab.click("Blue")
  tab.click("Add heart")
  (blue, pink) =
    (lines_at(tab, ".lit path:first-child")[0], lines_at(tab, ".lit path:last-child")[0])
  expect blue.all(at => pink.all(other => (at - other).length() > 20.0))
}

test "a full wall refuses more, says why, and keeps the words" {
  set_time_limit(120s)
  tab = open_empty_wall()
  for _ in 0..5 {
    tab.type("Or type some words", ":::::::::::::::")
    tab.click("Add")
  }

  full = "That's more glass than this wall can take. Erase something to make room."
  expect not tab.is_visible(full)
  tab.type("Or type some words", ".")
  tab.click("Add")
  expect tab.is_visible(full) and tab.value("Or type some words") == "."
}
