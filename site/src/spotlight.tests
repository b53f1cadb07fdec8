import random
import test_tabs { BrowserTab, css }
import ./drawing/drawing { Drawing }
import ./drawing/shape { Line, Shape }
import ./helpers { begin_drag, drag, open_empty_wall, open_saved, lines_at, rows, saved_in }
import ./rules/color { Color }
import ./rules/helpers as rules { points }
import ./rules/limits { Limits }
import ./rules/line { distance_to }
import ./rules/pose { Point }

with test_tabs

test "with one tube shown, Move takes it where a hidden stroke crosses, and nothing elsewhere" {
  tab = open_empty_wall()
  tab.click(each("Night", "Pattern"))
  tab.click("Red")
  drag(tab, [(300, 450), (900, 450)])
  tab.click("Blue")
  drag(tab, [(600, 200), (600, 700)])
  before = saved_in(tab)
  tab.click("Move")
  tab.click("Show only tube 1")
  drag(tab, [(600, 250), (700, 250)])
  expect saved_in(tab) == before and not tab.is_visible("Delete")

  drag(tab, [(600, 450)])
  tab.press("delete")
  expect rows(tab) == ["No. 1 Blue 1 0.50 m 0.16 m 0.66 m"]

  // The drag was no step, so the one before deleting was drawing the blue.
  for _ in 0..2 { tab.click("Undo") }
  expect rows(tab) == ["No. 1 Red 1 0.60 m 0.16 m 0.76 m"]
}

test "a hidden piece of a cut stroke is bare wall, and the piece that's shown holds all of it" {
  tab = open_empty_wall()
  drag(tab, [(100, 100), (1500, 100), (1500, 800), (100, 800)])
  expect rows(tab).size == 2 and rows(tab).all(row => row.ends_with("1.88 m"))
  before = saved_in(tab)
  tab.click("Show only tube 1")
  for tool in ["Move", "Erase"] {
    tab.click(tool)
    drag(tab, [(400, 800)])
    expect saved_in(tab) == before and not tab.is_visible("Delete")
  }

  drag(tab, [(400, 100)])
  expect tab.is_visible("Write your name here")
}

test "a hidden shape that was already picked stays picked, until bare wall is pressed" {
  tab = open_empty_wall()
  for (color, y) in [("Red", 300), ("Blue", 600)] {
    tab.click(color)
    drag(tab, [(300, y), (900, y)])
  }

  before = saved_in(tab)
  tab.click("Move")
  drag(tab, [(600, 600)])
  tab.click("Show only tube 1")
  expect tab.is_visible("Delete")
  drag(tab, [(600, 600), (700, 700)])
  expect saved_in(tab) == before and not tab.is_visible("Delete")
}

// The lines that a press would take with this tool.
fn held_at(tab: BrowserTab, tool: Str, place: (Int, Int)) -> List<List<Point>> {
  tab.click(tool)
  begin_drag(tab, [place])
  path = if tool == "Move" { ".sheet .pen" } else { ".sheet .erased" }
  held = if tab.count(css(path)) == 0 { [] } else { lines_at(tab, path) }
  tab.press("escape")
  tab.pointer_up()
  held
}

// Each shape has a color of its own, and two lines that may be cut or in different tubes. Glass is
// out of reach at 24 mm, and may stop 27 short of its line.
test "whichever tube is shown, a press holds just what's seen there" {
  set_time_limit(120s)
  var rng = random.new(each(0..2))
  shapes = List.filled_by(2, i => Shape {
    color: Color.all[i],
    lines: List.filled_by(2, _ => Line(points([
      (100 + rng.below(400), 100 + rng.below(700)),
      (700 + rng.below(800), 100 + rng.below(700)),
    ]))),
  })

  tab = open_saved(Drawing { shapes }, Limits { length: 1000 })
  tab.click("Pattern")
  for number in 1..=rows(tab).size {
    tab.click("Show only tube {number}")
    shown = lines_at(tab, ".glass")
    shape = shapes.first_where(it => tab.attribute(css(".glass"), "stroke") == it.color.unlit)
      else panic("a tube has a shape's color")
    own: List<List<Point>> = shape.lines.map(line => line)
    lines = Drawing { shapes }.lines()
    places = [shown[0][shown[0].size / 2], lines[rng.below(4)][0], shape.lines[rng.below(2)][1]]
    for at in places {
      distance = shown.map(line => distance_to(line, at)).min() else panic("a tube has glass")
      place = (at.x.round().to_int_clamped(), at.y.round().to_int_clamped())
      (moved, erased) = (held_at(tab, "Move", place), held_at(tab, "Erase", place))
      expect (moved == [] and erased == [] and distance > 12.0)
        or (moved == own and erased != [] and erased.all(line => own.has(line)) and distance < 52.0)
    }
  }
}
