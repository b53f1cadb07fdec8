import ../rules/helpers { gap_in_radii, points }

test "a trembling pointer adds no points" {
  var stroke = List<Point>()
  for point in points([(100, 100), (102, 101), (99, 103), (110, 100)]) {
    extend_stroke(edit stroke, point)
  }

  expect stroke == points([(100, 100), (110, 100)])
}

test "a finished stroke keeps its ends, and loses little of a corner" {
  expect finish_stroke(points([(100, 100), (500, 100), (500, 120)]))
    == points([(100, 100), (490, 100), (500, 105), (500, 120)])
}

// The turn leaves the same point twice, and rounding puts the line's middle a hair before it.
test "a stroke that goes out and comes back the same way can be bent" {
  for out in [[(228, 211), (206, 207), (257, 223)], [(213, 216), (226, 225), (343, 348)]] {
    expect gap_in_radii(finish_stroke(points(out + [out[1], out[0]])), :standard) <= 3.0
  }
}
