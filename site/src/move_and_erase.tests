// Move and Erase. spotlight.tests has what they do while one tube is shown.
import test_tabs { css }
import ./helpers {
  drag, lines_at, lit_tubes, open_empty_wall, open_picked_slash, open_red_under_blue, spans,
}
import ./rules/helpers as rules { points }
import ./rules/color

with test_tabs

test "a shape is dragged to a new place, as one step to undo" {
  tab = open_picked_slash()
  drag(tab, [(600, 400), (650, 500), (700, 600)])
  expect spans(tab, ".lit path", [500, 500, 900, 700])
  tab.click("Undo")
  expect spans(tab, ".lit path", [400, 300, 800, 500])

  // Picking it was no step at all.
  tab.click("Undo")
  expect lit_tubes(tab) == 0
}

test "a drag of 4 mm only picks a shape, and one of 8 mm moves it" {
  tab = open_empty_wall()
  drag(tab, [(200, 300), (500, 300)])
  for label in ["Pattern", "Move"] { tab.click(label) }
  drag(tab, [(300, 300), (300, 304)])
  expect tab.is_visible("Delete") and lines_at(tab, ".pencil") == [points([(200, 300), (500, 300)])]
  drag(tab, [(300, 300), (300, 308)])
  expect lines_at(tab, ".pencil") == [points([(200, 308), (500, 308)])]
  tab.click("Undo")
  expect lines_at(tab, ".pencil") == [points([(200, 300), (500, 300)])]
  tab.click("Undo")
  expect tab.is_visible("Write your name here")
}

test "of two shapes that are equally near, Move takes the later" {
  tab = open_red_under_blue()
  tab.click("Move")
  drag(tab, [(600, 450), (600, 650)])
  expect spans(tab, ".lit path[stroke='{color.Color.blue.glow}']", [300, 650, 900, 650])
  expect spans(tab, ".lit path[stroke='{color.Color.red.glow}']", [300, 450, 900, 450])
}

test "picking a shape takes up its color" {
  tab = open_empty_wall()
  drag(tab, [(400, 300), (800, 500)])
  tab.click("Blue")
  tab.click("Move")
  drag(tab, [(600, 400)])
  expect tab.attribute("Pink", "aria-pressed") == "true"
}

test "a picked shape can be resized, recolored and deleted" {
  tab = open_picked_slash()
  tab.click("Larger")
  expect spans(tab, ".lit path", [370, 285, 830, 515])
  tab.click("Smaller")
  tab.click("Smaller")
  expect spans(tab, ".lit path", [426, 313, 774, 487])
  tab.click("Blue")
  expect tab.attribute(css(".lit path"), "stroke") == "#2f6bff"
  tab.click("Delete")
  expect lit_tubes(tab) == 0 and not tab.is_visible("Delete")
}

test "dragging bare wall drops the picked shape, and a new color then leaves it alone" {
  tab = open_picked_slash()
  drag(tab, [(1200, 200), (1300, 300)])
  tab.click("Blue")
  expect spans(tab, ".lit path", [400, 300, 800, 500])
  expect tab.attribute(css(".lit path"), "stroke") == "#ff2e9a"
}

test "the eraser takes the strokes that it crosses, as one step to undo" {
  tab = open_empty_wall()
  for x in [200, 400, 600] { drag(tab, [(x, 300), (x, 500)]) }
  tab.click("Erase")
  drag(tab, [(100, 400), (500, 400)])
  expect spans(tab, ".lit path", [600, 300, 600, 500])
  drag(tab, [(1000, 800)])
  tab.click("Undo")
  expect spans(tab, ".lit path", [200, 300, 600, 500])
}
