import test_tabs { BrowserTab, css, open_tab }
import ./helpers { begin_drag, drag, lit_tubes, open_empty_wall, spans }

with test_tabs

fn open_picked_slash() -> BrowserTab {
  tab = open_empty_wall()
  drag(tab, [(400, 300), (800, 500)])
  tab.click("Move")
  drag(tab, [(600, 400)])
  tab
}

test "a shape is dragged to a new place, as one step to undo" {
  tab = open_picked_slash()
  drag(tab, [(600, 400), (650, 500), (700, 600)])
  expect spans(tab, ".lit path", [500, 500, 900, 700])
  tab.click("Undo")
  expect spans(tab, ".lit path", [400, 300, 800, 500])

  // Picking it was no step at all.
  tab.click("Undo")
  expect lit_tubes(tab) == 0
}

test "a picked shape can be resized, recolored and deleted" {
  tab = open_picked_slash()
  tab.click("Larger")
  expect spans(tab, ".lit path", [370, 285, 830, 515])
  tab.click("Smaller")
  tab.click("Smaller")
  expect spans(tab, ".lit path", [426, 313, 774, 487])
  tab.click("Blue")
  expect tab.attribute(css(".lit path"), "stroke") == "#2f6bff"
  tab.click("Delete")
  expect lit_tubes(tab) == 0 and not tab.is_visible("Delete")
}

test "dragging bare wall drops the picked shape, and a new color then leaves it alone" {
  tab = open_picked_slash()
  drag(tab, [(1200, 200), (1300, 300)])
  tab.click("Blue")
  expect spans(tab, ".lit path", [400, 300, 800, 500])
  expect tab.attribute(css(".lit path"), "stroke") == "#ff2e9a"
}

test "a shape that another tab takes away mid-drag isn't brought back" {
  tab = open_picked_slash()
  other = open_tab("/")
  begin_drag(tab, [(600, 400), (700, 600)])
  other.click("Clear the wall")
  drag(other, [(100, 100), (300, 100)])
  tab.pointer_up()
  expect spans(tab, ".lit path", [100, 100, 300, 100]) and not tab.is_visible("Delete")
}

test "the eraser takes the strokes that it crosses, as one step to undo" {
  tab = open_empty_wall()
  for x in [200, 400, 600] { drag(tab, [(x, 300), (x, 500)]) }
  tab.click("Erase")
  drag(tab, [(100, 400), (500, 400)])
  expect spans(tab, ".lit path", [600, 300, 600, 500])
  drag(tab, [(1000, 800)])
  tab.click("Undo")
  expect spans(tab, ".lit path", [200, 300, 600, 500])
}
