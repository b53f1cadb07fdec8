// Undoing, and what is saved. two_tabs.tests and kept_sign.tests have the rest.
import test_tabs { css, open_tab }
import ./helpers { drag, lit_tubes, open_empty_wall, spans, totals }

with test_tabs

test "Undo and Redo go back and forth, even over clearing the wall" {
  tab = open_tab("/")
  at_first = lit_tubes(tab)
  expect tab.is_disabled("Undo") and tab.is_disabled("Redo")
  tab.click("Clear the wall")
  drag(tab, [(200, 300), (500, 300)])
  tab.click("Undo")
  expect lit_tubes(tab) == 0
  tab.click("Undo")
  expect lit_tubes(tab) == at_first
  tab.click("Redo")
  tab.click("Redo")
  expect lit_tubes(tab) == 1 and tab.is_disabled("Redo")
}

test "Undo and Redo leave the glass and the limit as they were chosen" {
  tab = open_empty_wall()
  drag(tab, [(200, 300), (500, 300)])
  tab.click("8 mm")
  tab.type("Longest tube", "1000")
  tab.click("Undo")
  expect lit_tubes(tab) == 0 and tab.attribute("8 mm", "aria-pressed") == "true"
  expect tab.texts(css(".limit")) == ["1.00 m"]
  tab.click("Redo")
  expect totals(tab) == ["1", "0", "0.30 m", "0.41 m"]
}

test "an example replaces the sign, and Undo brings the sign back" {
  tab = open_empty_wall()
  drag(tab, [(200, 300), (500, 300)])
  for label in ["Café", "Hello, in one stroke", "Open all night"] {
    tab.click("Examples")
    tab.click(label)
    expect lit_tubes(tab) > 1
    tab.click("Undo")
    expect spans(tab, ".lit path", [200, 300, 500, 300])
  }
}

test "the sign is still there after a reload" {
  tab = open_empty_wall()
  drag(tab, [(200, 300), (500, 350)])
  tab.reload()
  expect spans(tab, ".lit path", [200, 300, 500, 350])
}

test "a reload forgets the view, the tool, the color and what there was to undo" {
  tab = open_empty_wall()
  drag(tab, [(200, 300), (500, 300)])
  tab.click("Power")
  tab.type("Walk past", "-40")
  for label in ["Daylight", "Show only tube 1", "Blue", "Erase"] { tab.click(label) }
  expect tab.is_visible("Show them all") and tab.is_enabled("Undo")
  tab.reload()
  expect spans(tab, ".lit path", [200, 300, 500, 300])
  expect tab.attribute("Night", "aria-selected") == "true" and tab.is_checked("Power")
  expect tab.value("Walk past") == "20"
  for label in ["Write", "Pink"] { expect tab.attribute(label, "aria-pressed") == "true" }
  expect not tab.is_visible("Show them all") and tab.is_disabled("Undo")
}

test "a saved sign that makes no sense gives way to the example" {
  tab = open_tab("/")
  at_first = lit_tubes(tab)
  tab.store(:local, "sign", `{"drawing":{"shapes":[{"color":"red","lines":[[]]}]}}`)
  tab.reload()
  expect lit_tubes(tab) == at_first
}

test "drawing goes on when the browser can't save" {
  tab = open_empty_wall()
  tab.set_storage_full(true)
  drag(tab, [(200, 300), (500, 300)])
  drag(tab, [(200, 400), (500, 400)])
  expect spans(tab, ".lit path", [200, 300, 500, 400])
  tab.click("Undo")
  expect spans(tab, ".lit path", [200, 300, 500, 300])
}
