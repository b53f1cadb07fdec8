import random
import vectors { vec2 }
import ../drawing/drawing { Drawing }
import ../drawing/helpers as writing { all_eased }
import ../drawing/shape { Line, Shape }
import ../drawing/wall { drawable, paper }
import ../rules/backwork { diving_elbow, link, rising_elbow }
import ../rules/glass { Glass }
import ../rules/helpers { check_traced, points, zigzag }
import ../rules/limits { Limits }
import ../rules/line { distance_to, respaced }
import ../rules/piece { Stroke }
import ../rules/pose { Pose }
import ../rules/sign { flat_tubes, make_tubes }

// Strokes of three corners, none of which is longer than 430 mm.
fn scattered(seed: u32, count: Size, colors: Int) -> Drawing {
  var rng = random.new(seed)
  Drawing {
    shapes: List.filled_by(count, _ => {
      (x, y) = (30 + rng.below(1380), 30 + rng.below(680))
      corners = List.filled_by(3, _ => (x + rng.below(150), y + rng.below(150)))
      Shape { color: Color.all[rng.below(colors)], lines: [Line(points(corners))] }
    }),
  }
}

fn lit_lines(tubes: [TracedTube]) -> List<(Color, List<Point>)> {
  tubes.flat_map(tube => {
    tube.stretches
      .filter(stretch => stretch.finish is :lit)
      .map(stretch => (tube.color, stretch.spots.map(spot => spot.xy())))
  })
}

// Measures what's drawn against the rules, from its spots alone.
fn check_tube(tube: TracedTube, limits: Limits) {
  var whole: List<Spot> = [tube.stretches[0].spots[0]]
  for i, stretch in tube.stretches {
    expect (stretch.finish is :electrode) == (i == 0 or i == tube.stretches.size - 1)
    expect stretch.spots[0] == whole[whole.size - 1]
    expect stretch.spots.all(spot => spot.z > -4.0 * limits.glass.radius())
    whole.extend(stretch.spots[1..])
  }

  check_traced(whole, limits)
}

// A tube is traced in one go from its first electrode, so a slip in any link moves all that
// follows.
fn check_sign(drawing: Drawing, limits: Limits) {
  strokes = all_eased(drawing, limits.glass)
  (flat, tubes) = (flat_tubes(strokes, limits), make_tubes(strokes, limits))
  for tube in trace_tubes(flat) + trace_tubes(tubes) { check_tube(tube, limits) }
  expect flat.all(tube => tube.spots().all(spot => spot.z > -0.1))
  check_lit(strokes, flat, 0, 0.1)
  check_lit(strokes, tubes, 6, limits.glass.radius() / 2.0)
}

// Each end may leave out `steps`, and the rest may be `sway` millimeters to one side.
fn check_lit(strokes: [Stroke], tubes: [Tube], steps: Size, sway: F64) {
  lit = lit_lines(trace_tubes(tubes))
  pieces = tubes.flat_map(tube => tube.pieces())
  expect lit.size == strokes.size
  for index, stroke in strokes {
    var pose = copy stroke.curve.start
    line = pose.trace(stroke.curve.run.bends).map(spot => spot.xy())
    (color, found) =
      lit[pieces.find_where(piece => piece.span.stroke == index) else panic("it's lost")]
    expect color == stroke.group.color and found.size > 1
    expect is_along(found, line, steps, sway) or is_along(found.reversed(), line, steps, sway)
  }
}

// A step of a ramp may be traced in two halves, so the points are only paired off at the ends.
fn is_along(lit: [Point], line: [Point], steps: Size, sway: F64) -> Bool {
  if steps == 0 { return is_same_line(lit, line) }
  (first, last) = (line[..min(steps + 1, line.size)], line[max(line.size - steps - 1, 0)..])
  distance_to(first, lit[0]) < sway
    and distance_to(last, lit[lit.size - 1]) < sway
    and lit.all(point => distance_to(line, point) < sway)
    and line[first.size - 1..max(line.size - steps, first.size - 1)].all(
      point => distance_to(lit, point) < sway
    )
}

fn is_same_line(line: [Point], other: [Point]) -> Bool {
  line.size == other.size
    and List.filled_by(line.size, i => (line[i] - other[i]).length()).all(gap => gap < 0.1)
}

test "each stroke is lit once, in its color and its place, and nothing else is" (
  seed: u32,
  glass: Glass,
  length: u16,
) {
  check_sign(scattered(seed, 8, 2), Limits { glass, length: 1000 + Int(length % 3001) })
}

test "that's still so on a full wall of one color" {
  set_time_limit(120s)
  drawing = scattered(7, 150, 1)
  expect not drawing.is_too_full()
  check_sign(drawing, Limits { glass: :fine, length: 4000 })
}

test "one stroke that takes nearly all of the ink is lit all along, in tubes that keep the rules" {
  set_time_limit(120s)
  pen = points(zigzag(98, 14, 500))
  drawing = Drawing { shapes: [Shape { color: :red, lines: [Line(pen)] }] }
  expect drawing.shapes[0].ink() > 48_000.0 and not drawing.is_too_full()
  limits = Limits { glass: :heavy, length: 600 }
  tubes = trace_tubes(make_tubes(all_eased(drawing, :heavy), limits))
  for tube in tubes { check_tube(tube, limits) }
  lit = lit_lines(tubes).flat_map(it => it.1)
  expect lit.all(point => distance_to(pen, point) <= 75.0)
  expect respaced(pen, 50.0).all(point => lit.any(other => (other - point).length() <= 75.0))
}

// No stroke is known to go this far, but its measure would let it. The next stroke starts a little
// further in, at each distance that makes a link flare.
test "the paper has room for a link from glass that has strayed as far as it may" {
  for glass in Glass.all {
    radius = glass.radius()
    room = paper.grown(-F64(glass.diameter) / 2.0 - 1.5)
    for corner in [drawable.grown(3.0 * radius).low, drawable.grown(3.0 * radius).high] {
      inward = (drawable.middle() - corner).map(n => if n < 0.0 { -1.0 } else { 1.0 })
      for way in [vec2(inward.x, 0.0), vec2(0.0, inward.y)] {
        for step in 0..50 {
          var pose = Pose.on_face(corner, (-way.y).atan2(-way.x))
          start = Pose.on_face(corner + way * (0.01 + F64(step)), way.y.atan2(way.x))
          bends =
            diving_elbow(glass).bends + link(pose, start, glass).bends + rising_elbow(glass).bends
          expect pose.trace(bends).all(spot => room.has(spot.xy()))
        }
      }
    }
  }
}

// Each link rolls the glass four times, and rounding once grew with each roll until it was lost.
test "a tube of fifty dots is traced to each of them, and back to the wall" {
  var rng = random.new(3)
  shapes = List.filled_by(150, _ => {
    Shape { color: :red, lines: [Line(points([(400 + rng.below(300), 300 + rng.below(300))]))] }
  })

  limits = Limits { glass: :fine, length: 4000 }
  strokes = all_eased(Drawing { shapes }, :fine)
  flat = flat_tubes(strokes, limits)
  for tube in trace_tubes(flat) { check_tube(tube, limits) }
  check_lit(strokes, flat, 0, 0.1)
}
