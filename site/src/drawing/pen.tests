import vectors { vec2 }
import ../rules/helpers { gap_in_radii, points }

test "a trembling pointer adds no points" {
  var stroke = List<Point>()
  for point in points([(100, 100), (102, 101), (99, 103), (110, 100)]) {
    extend_stroke(edit stroke, point)
  }

  expect stroke == points([(100, 100), (110, 100)])
}

test "straight lines have the same corners, however late it's heard that each one ended" (
  moves: List<(u8, u8, Bool)>,
) {
  var prompt = Trail(vec2(0.0, 0.0)), late = Trail(vec2(0.0, 0.0))
  for i, (x, y, ends) in moves {
    prompt.go_straight(vec2(F64(x), F64(y)), F64(i))
    late.go_straight(vec2(F64(x), F64(y)), F64(i))
    if ends { prompt.end_straight(F64(i) + 0.5) }
  }

  for i, (_, _, ends) in moves {
    if ends { late.end_straight(F64(i) + 0.5) }
  }

  expect late.points == prompt.points
}

test "a finished stroke keeps its ends, and loses little of a corner" {
  expect finish_stroke(points([(100, 100), (500, 100), (500, 120)]))
    == points([(100, 100), (490, 100), (500, 105), (500, 120)])
}

// The turn leaves the same point twice, and rounding puts the line's middle a hair before it.
test "a stroke that goes out and comes back the same way can be bent" {
  for out in [[(228, 211), (206, 207), (257, 223)], [(213, 216), (226, 225), (343, 348)]] {
    expect gap_in_radii(finish_stroke(points(out + [out[1], out[0]])), :standard) <= 3.0
  }
}
