// Showing one tube by itself, and what Move and Erase can then take hold of.
import random
import test_tabs { BrowserTab, css, open_tab }
import ./drawing/drawing { Drawing }
import ./drawing/helpers as writing { all_eased, bar_at }
import ./drawing/shape { Line, Shape }
import ./helpers {
  begin_drag, drag, lines_at, lit_heights, lit_tubes, open_empty_wall, open_red_under_blue,
  open_saved, open_three_bars, rows, save_elsewhere, saved_in, spans, totals,
}
import ./rules/color { Color }
import ./rules/helpers as rules { points }
import ./rules/limits { Limits }
import ./rules/line { distance_to }
import ./rules/pose { Point }
import ./rules/sign { make_tubes }

with test_tabs

test "one tube can be shown by itself, until the sign changes" {
  tab = open_three_bars()
  tab.click("Show only tube 1")
  expect lit_tubes(tab) == 1 and spans(tab, ".lit path", [200, 600, 470, 600])
  tab.click("Show them all")
  expect lit_tubes(tab) == 2
  tab.click("Show only tube 2")
  tab.click("Undo")
  expect lit_tubes(tab) == 2 and not tab.is_visible("Show them all")
}

test "a longer limit shows the whole sign again, though the tube that was shown has gone" {
  tab = open_empty_wall()
  for y in [300, 500] { drag(tab, [(200, y), (500, y)]) }
  tab.type("Longest tube", "600")
  expect totals(tab) == ["2", "0", "0.60 m", "0.94 m"]
  tab.click("Show only tube 2")
  tab.type("Longest tube", "2400")
  expect lit_tubes(tab) == 1 and spans(tab, ".lit path", [200, 300, 500, 500])
  expect totals(tab) == ["1", "1", "0.60 m", "1.04 m"]
}

test "other glass shows the whole sign again" {
  tab = open_three_bars()
  tab.click("Show only tube 2")
  expect lit_tubes(tab) == 1
  tab.click("8 mm")
  expect lit_tubes(tab) == 2
}

test "with one tube shown, Move takes it where a hidden stroke crosses, and nothing elsewhere" {
  tab = open_empty_wall()
  tab.click(each("Night", "Pattern"))
  tab.click("Red")
  drag(tab, [(300, 450), (900, 450)])
  tab.click("Blue")
  drag(tab, [(600, 200), (600, 700)])
  before = saved_in(tab)
  tab.click("Move")
  tab.click("Show only tube 1")
  drag(tab, [(600, 250), (700, 250)])
  expect saved_in(tab) == before and not tab.is_visible("Delete")

  drag(tab, [(600, 450)])
  tab.press("delete")
  expect rows(tab) == ["No. 1 Blue 1 0.50 m 0.16 m 0.66 m"]

  // The drag was no step, so the one before deleting was drawing the blue.
  for _ in 0..2 { tab.click("Undo") }
  expect rows(tab) == ["No. 1 Red 1 0.60 m 0.16 m 0.76 m"]
}

test "a hidden piece of a cut stroke is bare wall, and the piece that's shown holds all of it" {
  tab = open_empty_wall()
  drag(tab, [(100, 100), (1500, 100), (1500, 800), (100, 800)])
  expect rows(tab).size == 2 and rows(tab).all(row => row.ends_with("1.88 m"))
  before = saved_in(tab)
  tab.click("Show only tube 1")
  for tool in ["Move", "Erase"] {
    tab.click(tool)
    drag(tab, [(400, 800)])
    expect saved_in(tab) == before and not tab.is_visible("Delete")
  }

  drag(tab, [(400, 100)])
  expect tab.is_visible("Write your name here")
}

test "a hidden shape that was already picked stays picked, until bare wall is pressed" {
  tab = open_empty_wall()
  for (color, y) in [("Red", 300), ("Blue", 600)] {
    tab.click(color)
    drag(tab, [(300, y), (900, y)])
  }

  before = saved_in(tab)
  tab.click("Move")
  drag(tab, [(600, 600)])
  tab.click("Show only tube 1")
  expect tab.is_visible("Delete")
  drag(tab, [(600, 600), (700, 700)])
  expect saved_in(tab) == before and not tab.is_visible("Delete")
}

// The lines that a press would take with this tool.
fn held_at(tab: BrowserTab, tool: Str, place: (Int, Int)) -> List<List<Point>> {
  tab.click(tool)
  begin_drag(tab, [place])
  path = if tool == "Move" { ".sheet .pen" } else { ".sheet .erased" }
  held = if tab.count(css(path)) == 0 { [] } else { lines_at(tab, path) }
  tab.press("escape")
  tab.pointer_up()
  held
}

// Each shape has a color of its own, and two lines that may be cut or in different tubes. Glass is
// out of reach at 24 mm, and may stop 27 short of its line.
test "whichever tube is shown, a press holds just what's seen there" {
  set_time_limit(120s)
  var rng = random.new(each(0..2))
  shapes = List.filled_by(2, i => Shape {
    color: Color.all[i],
    lines: List.filled_by(2, _ => Line(points([
      (100 + rng.below(400), 100 + rng.below(700)),
      (700 + rng.below(800), 100 + rng.below(700)),
    ]))),
  })

  tab = open_saved(Drawing { shapes }, Limits { length: 1000 })
  tab.click("Pattern")
  for number in 1..=rows(tab).size {
    tab.click("Show only tube {number}")
    shown = lines_at(tab, ".glass")
    shape = shapes.first_where(it => tab.attribute(css(".glass"), "stroke") == it.color.unlit)
      else panic("a tube has a shape's color")
    own: List<List<Point>> = shape.lines.map(line => line)
    lines = Drawing { shapes }.lines()
    places = [shown[0][shown[0].size / 2], lines[rng.below(4)][0], shape.lines[rng.below(2)][1]]
    for at in places {
      distance = shown.map(line => distance_to(line, at)).min() else panic("a tube has glass")
      place = (at.x.round().to_int_clamped(), at.y.round().to_int_clamped())
      (moved, erased) = (held_at(tab, "Move", place), held_at(tab, "Erase", place))
      expect (moved == [] and erased == [] and distance > 12.0)
        or (moved == own and erased != [] and erased.all(line => own.has(line)) and distance < 52.0)
    }
  }
}

test "the eraser leaves a hidden stroke that crosses the tube that's shown" {
  tab = open_three_bars()
  tab.click("Red")
  drag(tab, [(300, 500), (300, 700)])
  tab.click("Show only tube 1")
  tab.click("Erase")
  drag(tab, [(300, 600)])
  expect totals(tab) == ["2", "1", "1.17 m", "1.67 m"]
}

test "whichever tube is shown, an eraser that crosses them all takes just that one" {
  set_time_limit(120s)
  tab = open_three_bars()
  tab.click("Erase")
  for (limit, count) in [("2400", 2), ("1200", 3)] {
    tab.type("Longest tube", limit)
    for number in 1..=count {
      tab.click("Show only tube {number}")
      shown = lit_heights(tab)
      drag(tab, [(300, 200), (300, 700)])
      expect (shown + lit_heights(tab)).sorted() == [300, 400, 600]
      tab.click("Undo")
    }
  }
}

test "the eraser leaves a hidden stroke that's exactly like the one that it takes" {
  (number, left) = each((1, "Blue"), (2, "Red"))
  tab = open_red_under_blue()
  tab.click("Show only tube {number}")
  tab.click("Erase")
  drag(tab, [(600, 400), (600, 500)])
  expect rows(tab) == ["No. 1 {left} 1 0.60 m 0.16 m 0.76 m"]
}

// Two or three shapes, made from two bars in two colors, so that most strokes have a copy: in
// another color, another shape or their own. A limit of 0.6 m gives each stroke a tube.
test "the eraser takes the strokes of the tube that's shown, whatever copies of them there are" {
  set_time_limit(120s)
  var rng = random.new(each(0..6))
  shapes = List.filled_by(2 + rng.below(2), _ => Shape {
    color: Color.all[rng.below(2)],
    lines: List.filled_by(1 + rng.below(2), _ => bar_at(300 + 100 * rng.below(2), :red).lines[0]),
  })

  (tab, chosen) = (open_tab("/"), Limits { length: each(600, 4000) })
  made = make_tubes(all_eased(Drawing { shapes }, :standard), chosen)
  tab.click("Erase")
  for i, tube in made {
    save_elsewhere(tab, shapes, limits: chosen)
    tab.click("Show only tube {i + 1}")
    drag(tab, [(300, 200), (300, 500)])
    var hidden = strokes_in(shapes)
    for index in tube.pieces().map(piece => piece.span.stroke).sorted().reversed() {
      hidden.remove(index)
    }

    expect strokes_in(saved_in(tab).drawing.shapes) == hidden
  }

  // With no tube chosen, every copy is in sight.
  save_elsewhere(tab, shapes, limits: chosen)
  drag(tab, [(300, 200), (300, 500)])
  expect saved_in(tab).drawing.shapes == []
}

fn strokes_in(shapes: [Shape]) -> List<(Color, Line)> {
  shapes.flat_map(shape => shape.lines.map(line => (shape.color, line)))
}
