// Writing that's too tight for the glass, as the page lights it.
import test_tabs { BrowserTab }
import ./drawing/drawing { Drawing }
import ./drawing/helpers as writing { joined_up }
import ./drawing/pen { finish_stroke }
import ./drawing/shape { Line, Shape }
import ./helpers { drag, lines_at, lit_tubes, open_empty_wall, open_saved }
import ./rules/glass { Glass }
import ./rules/helpers as rules { points, strays, zigzag }
import ./rules/limits { Limits }
import ./rules/pose { Point }

with test_tabs

fn dragged(places: [(Int, Int)], glass: Glass) -> BrowserTab {
  tab = open_empty_wall()
  tab.click("{glass.diameter} mm")
  tab.type("Longest tube", "4000")
  drag(tab, places)
  tab
}

// How far the page's one line of light gets from the pen's line, or that from it. That's from the
// front, since glass at other depths shifts in the other views.
fn gap(tab: BrowserTab, pen: [Point]) -> F64 {
  expect lines_at(tab, ".lit path").size == 1
  tab.click("Pattern")
  [lit] = lines_at(tab, ".glass") else panic("the stroke should be in one piece")
  max(strays(lit, pen), strays(pen, lit))
}

fn gap_after_reload(pen: [Point], glass: Glass) -> F64 {
  shapes = [Shape { color: :pink, lines: [Line(pen)] }]
  tab = open_saved(Drawing { shapes }, Limits { glass, length: 4000 })
  tab.reload()
  gap(tab, pen)
}

test "a zigzag that's drawn is lit from end to end" {
  set_time_limit(120s)
  (long, short) = (zigzag(30, 30, 120), zigzag(24, 30, 110))
  expect gap(dragged(long, :standard), points(long)) <= 54.0
  expect gap(dragged(short, :heavy), points(short)) <= 75.0
}

test "a zigzag that was saved is lit from end to end" {
  (narrow, wide) = (points(zigzag(30, 25, 100)), points(zigzag(30, 40, 110)))
  expect gap_after_reload(narrow, :standard) <= 54.0
  expect gap_after_reload(wide, :heavy) <= 75.0
}

test "a small word in joined-up writing is lit from end to end" {
  (small, larger) = (joined_up("minimum", 0.35), joined_up("minimum", 0.5))
  expect gap_after_reload(small, :slim) <= 45.0
  expect gap_after_reload(larger, :standard) <= 54.0
}

test "a stroke that was saved lights up, though it comes back exactly the way it went" {
  line = finish_stroke(points([(213, 216), (226, 225), (343, 348), (226, 225), (213, 216)]))
  expect gap_after_reload(line, :standard) <= 54.0
}

test "a corner that has room is just rounded" {
  corner = [(300, 300), (600, 300), (600, 600)]
  tab = dragged(corner, :heavy)
  expect lit_tubes(tab) == 1 and gap(tab, points(corner)) <= 12.0
}
