// Working the page from the keyboard.
import test_tabs { css, open_tab }
import ./helpers { begin_drag, drag, lit_tubes, open_empty_wall, spans }

with test_tabs

test "Escape, Redo or another tool drops the stroke that's in hand" {
  tab = open_empty_wall()
  for key in ["escape", "control+shift+z", "e"] {
    begin_drag(tab, [(200, 300), (500, 300)])
    expect tab.count(css(".pen")) == 1
    tab.press(key)
    tab.pointer_up()
    expect tab.count(css(".pen")) == 0 and lit_tubes(tab) == 0
  }
}

test "a shape can be picked, nudged, deleted and brought back from the keyboard" {
  tab = open_empty_wall()
  drag(tab, [(200, 300), (500, 300)])
  drag(tab, [(200, 400), (500, 400)])
  for key in ["n", "n", "shift+down", "shift+right"] { tab.press(key) }
  expect spans(tab, ".lit path", [200, 300, 520, 420])
  for key in ["n", "shift+up", "shift+left"] { tab.press(key) }
  expect spans(tab, ".lit path", [180, 280, 520, 420])
  tab.press("backspace")
  expect spans(tab, ".lit path", [220, 420, 520, 420])
  tab.press("control+z")
  expect spans(tab, ".lit path", [180, 280, 520, 420])
  for key in ["n", "n", "delete"] { tab.press(key) }
  expect spans(tab, ".lit path", [180, 280, 480, 280])
}

test "the keyboard can pick a shape that was drawn between two that are alike" {
  tab = open_empty_wall()
  for x in [200, 500, 200] { drag(tab, [(x, 300)]) }
  for key in ["n", "n", "delete"] { tab.press(key) }

  // One of the two dots is set forward, so they're only in one place from the front.
  tab.click("Pattern")
  expect spans(tab, ".glass", [200, 300, 200, 300])
}

test "a shape can be nudged just after a view is chosen" {
  tab = open_empty_wall()
  drag(tab, [(200, 300), (500, 300)])
  tab.click("Pattern")
  for key in ["n", "shift+right"] { tab.press(key) }
  expect tab.is_visible(css(".pencil")) and spans(tab, ".pencil", [220, 300, 520, 300])
}

test "a shape can be picked and nudged, whichever kind of control had the focus" {
  set_time_limit(120s)
  tab = open_empty_wall()
  drag(tab, [(200, 300), (500, 300)])
  for i, control in ["Undo", "Examples", "Night", "Power", "Longest tube", "Show only tube 1"] {
    tab.focus(control)
    for key in ["n", "shift+right", "shift+down"] { tab.press(key) }
    moved = 20 * (i + 1)
    expect spans(tab, ".lit path", [200 + moved, 300 + moved, 500 + moved, 300 + moved])
  }
}

test "a key that's typed in the field isn't a shortcut" {
  tab = open_tab("/")
  tab.press_in("Or type some words", "3")
  expect lit_tubes(tab) > 0
  tab.press_in("Power", "3")
  expect tab.is_visible(css(".pencil"))
}
