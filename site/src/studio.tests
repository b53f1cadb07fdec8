import test_tabs { BrowserTab, open_tab }
import vectors { vec2 }
import ./drawing/helpers as writing { joined_up }
import ./drawing/pen { finish_stroke }
import ./drawing/shape { Line }
import ./helpers { drag, lit_tubes, open_empty_wall, parts_of }
import ./rules/helpers as rules { points, strays, zigzag }
import ./rules/pose { Point }

with test_tabs

fn dragged(places: [(Int, Int)], glass: Glass) -> BrowserTab {
  tab = open_empty_wall()
  tab.click("{glass.diameter} mm")
  tab.type("Longest tube", "4000")
  drag(tab, places)
  tab
}

fn opened(line: [Point], glass: Glass) -> BrowserTab {
  sign = Drawing { shapes: [Shape { color: :pink, lines: [Line(line)] }] }
  tab = open_tab("/")
  tab.store(:local, "sign", json.encode(Saved {
    drawing: sign,
    limits: Limits { glass, length: 4000 },
  }))

  tab.reload()
  tab
}

// How far the page's one line of light gets from the pen's line, or that from it.
fn gap(tab: BrowserTab, pen: [Point]) -> F64 {
  [part] = parts_of(tab, ".lit path") else panic("the stroke should be in one piece")
  lit = part.map(((x, y)) => vec2(x, y))
  max(strays(lit, pen), strays(pen, lit))
}

test "a zigzag that's drawn is lit from end to end" {
  set_time_limit(120s)
  (long, short) = (zigzag(30, 30, 120), zigzag(24, 30, 110))
  expect gap(dragged(long, :standard), points(long)) <= 54.0
  expect gap(dragged(short, :heavy), points(short)) <= 75.0
}

test "a zigzag that was saved is lit from end to end" {
  (narrow, wide) = (points(zigzag(30, 25, 100)), points(zigzag(30, 40, 110)))
  expect gap(opened(narrow, :standard), narrow) <= 54.0
  expect gap(opened(wide, :heavy), wide) <= 75.0
}

test "a small word in joined-up writing is lit from end to end" {
  (small, larger) = (joined_up("minimum", 0.35), joined_up("minimum", 0.5))
  expect gap(opened(small, :slim), small) <= 45.0
  expect gap(opened(larger, :standard), larger) <= 54.0
}

test "a stroke that was saved lights up, though it comes back exactly the way it went" {
  line = finish_stroke(points([(213, 216), (226, 225), (343, 348), (226, 225), (213, 216)]))
  expect gap(opened(line, :standard), line) <= 54.0
}

test "a corner that has room is just rounded" {
  corner = [(300, 300), (600, 300), (600, 600)]
  tab = dragged(corner, :heavy)
  expect lit_tubes(tab) == 1 and gap(tab, points(corner)) <= 12.0
}
