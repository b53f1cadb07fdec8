import random
import vectors { vec2 }
import ../rules/helpers { gap_in_radii, points }
import ./examples { Example }
import ./grip { grips_of, lines_between, shape_at }
import ./helpers as writing { all_eased, joined_up, typed }
import ./pen { extend_stroke, finish_stroke }
import ./placing { find_room }
import ./stamps { Stamp }
import ./wall { Area, on_wall }
import ../rules/pose { Point }

fn shape(lines: [List<(Int, Int)>]) -> Shape {
  Shape { color: :red, lines: lines.map(line => Line(points(line))) }
}

fn box(left: F64, top: F64, right: F64, bottom: F64) -> Area {
  Area { low: vec2(left, top), high: vec2(right, bottom) }
}

test "a shape that's pushed off the wall stops at the edge, and keeps its size" {
  slash = shape([[(100, 100), (300, 200)]])
  expect slash.moved(vec2(50.0, 10.0)).area() == box(150.0, 110.0, 350.0, 210.0)
  expect slash.moved(vec2(-900.0, 5000.0)).area() == box(30.0, 770.0, 230.0, 870.0)
}

test "a shape grows about its middle until it fills the wall, and can't shrink to nothing" {
  slash = shape([[(700, 400), (900, 500)]])
  expect slash.scaled(2.0).area() == box(600.0, 350.0, 1000.0, 550.0)
  expect slash.scaled(50.0).area() == box(30.0, 65.0, 1570.0, 835.0)
  expect slash.scaled(0.1) == slash
}

test "a dot can be moved and scaled" {
  expect shape([[(50, 50)]]).scaled(2.0).moved(vec2(5.0, 0.0)) == shape([[(55, 50)]])
}

test "the nearest shape within reach is the one that's picked" {
  drawing = Drawing {
    shapes: [shape([[(100, 100), (300, 100)]]), shape([[(100, 130), (300, 130)]])],
  }

  expect shape_at(grips_of(drawing), vec2(200.0, 110.0)) == 0
  expect shape_at(grips_of(drawing), vec2(200.0, 120.0)) == 1
  expect shape_at(grips_of(drawing), vec2(200.0, 160.0)) is none
}

test "a fast eraser takes the strokes that it jumps over, and leaves the rest of their shapes" {
  (crossed, missed) = (points([(200, 100), (200, 300)]), points([(600, 100), (600, 300)]))
  drawing = Drawing {
    shapes: [Shape { color: :red, lines: [crossed, missed] }, shape([[(300, 200)]])],
  }

  erased = lines_between(grips_of(drawing), vec2(100.0, 200.0), vec2(400.0, 200.0))
  expect drawing.without(erased).shapes == [Shape { color: :red, lines: [missed] }]
}

test "an erased stroke is found again after another tab's change, and its copies are left" {
  (dot, other) = (shape([[(300, 200)]]), shape([[(900, 200)]]))
  blue_dot = Shape { ..dot, color: :blue }
  erased =
    lines_between(grips_of(Drawing { shapes: [dot, dot] }), vec2(300.0, 200.0), vec2(300.0, 200.0))
  changed = Drawing { shapes: [other, other, dot, dot, blue_dot] }
  expect changed.without(erased).shapes == [other, other, blue_dot]
  expect changed.without(erased[..1]).shapes == [other, other, dot, blue_dot]
  expect Drawing { shapes: [blue_dot] }.without(erased).shapes == [blue_dot]
}

test "a line that keeps its place is told from a copy, though another tab has regrouped the rest" {
  (dot, other) = (shape([[(300, 200)]]), shape([[(900, 200)]]))
  erased = Drawing { shapes: [other, other, dot] }.pen_lines()[2..]
  pair = shape([[(900, 200)], [(900, 200)]])
  expect Drawing { shapes: [pair, dot, other, dot] }.without(erased).shapes == [pair, other, dot]
}

test "a drawing is too full with one stroke or one meter too many" {
  (dot, meter) = (shape([[(50, 50)]]), shape([[(100, 50), (1100, 50)]]))
  expect not Drawing { shapes: List.filled(150, dot) }.is_too_full()
  expect Drawing { shapes: List.filled(151, dot) }.is_too_full()
  expect not Drawing { shapes: List.filled(50, meter) }.is_too_full()
  expect Drawing { shapes: List.filled(51, meter) }.is_too_full()
}

test "each line is eased to a stroke in its shape's color, even a dot or a repeat" {
  (dot, dash) = ([(50, 50)], [(100, 100), (190, 100)])
  drawing = Drawing { shapes: [shape([dash, dot]), Shape { ..shape([dash]), color: :blue }] }
  expect all_eased(drawing, :standard).map(stroke => (stroke.group.color, Int(stroke.steps())))
    == [(:red, 20), (:red, 1), (:blue, 20)]
}

fn with_own_tube(plain: Shape) -> Shape { Shape { ..plain, has_own_tube: true } }

test "a shape that has its own tube owns all of its strokes, and none of an exact copy's" {
  colon = shape([[(50, 50)], [(50, 150)]])
  drawing = Drawing { shapes: [with_own_tube(colon), colon, with_own_tube(colon)] }
  expect all_eased(drawing, :standard).map(stroke => stroke.group.owner) == [0, 0, none, none, 2, 2]
}

test "a shape keeps its own tube when it's moved, resized or partly erased" {
  colon = shape([[(300, 200)], [(300, 400)]])
  own = with_own_tube(colon)
  expect own.moved(vec2(50.0, 10.0)) == with_own_tube(colon.moved(vec2(50.0, 10.0)))
  expect own.scaled(0.5) == with_own_tube(colon.scaled(0.5))

  (drawing, dot) = (Drawing { shapes: [own, colon] }, shape([[(300, 400)]]))
  erased = lines_between(grips_of(drawing), vec2(300.0, 200.0), vec2(300.0, 200.0))
  expect drawing.without(erased).shapes == [with_own_tube(dot), dot]
}

test "after another tab's change, the eraser still tells a shape with its own tube from a copy" {
  (dot, other) = (shape([[(300, 200)]]), shape([[(900, 200)]]))
  erased = Drawing { shapes: [other, with_own_tube(dot), dot] }.pen_lines()[1..2]
  expect Drawing { shapes: [with_own_tube(dot), dot] }.without(erased).shapes == [dot]
}

// With so few places to go, the pointer keeps stopping, doubling back and running off the wall.
test "the glass keeps to a pointer that goes over the same places" (seed: u32, glass: Glass) {
  var rng = random.new(seed), pointer = List<Point>()
  places = points(List.filled_by(4, _ => (rng.below(200), rng.below(200))))
  for _ in 0..=rng.below(5) { extend_stroke(edit pointer, on_wall(places[rng.below(4)])) }
  for place in pointer.reversed() { extend_stroke(edit pointer, place) }
  expect gap_in_radii(finish_stroke(pointer), glass) <= 3.0
}

test "the glass keeps to joined-up writing of any size" (seed: u32, glass: Glass) {
  var rng = random.new(seed)
  word = rng.sample(["a", "e", "h", "i", "l", "m", "m", "n", "n", "r", "u", "w"], 7).join("")
  expect gap_in_radii(joined_up(word, 0.1 + 0.6 * rng.float()), glass) <= 3.0
}

test "the glass keeps much closer to the examples, pictures and typed words" {
  var shapes = Example.all.flat_map(example => example.drawing().shapes)
  for stamp in Stamp.all { shapes.push(find_room(Drawing {}, stamp.lines(), :red)) }
  shapes.append(typed("Waxy MNZ 247").shapes)
  for line in Drawing { shapes }.lines() {
    for glass in Glass.all { expect gap_in_radii(line, glass) < 1.1 }
  }
}
