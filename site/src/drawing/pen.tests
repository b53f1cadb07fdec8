import ../rules/helpers { points }

test "a trembling pointer adds no points" {
  var stroke = List<Point>()
  for point in points([(100, 100), (102, 101), (99, 103), (110, 100)]) {
    extend_stroke(edit stroke, point)
  }

  expect stroke == points([(100, 100), (110, 100)])
}

test "a finished stroke keeps its ends, and loses little of a corner" {
  expect finish_stroke(points([(100, 100), (500, 100), (500, 120)]))
    == points([(100, 100), (490, 100), (500, 105), (500, 120)])
}
