import ./backwork { foot_after, foot_before }
import ./ease { ease }
import ./glass { Glass }
import ./helpers { bar, is_same_pose, points }

// With 12 mm glass, a step is 4.5 mm, and the electrodes and elbows take 164.55 mm of each tube.
const meter = Limits { glass: :standard, length: 1000 }

fn spans(length: Int) -> List<(Int, Int)> {
  pieces_of(bar(0, 0, length), 0, meter).map(piece => (Int(piece.span.from), Int(piece.span.to)))
}

test "a stroke is whole up to the last step that fits" {
  expect spans(833) == [(0, 185)]
  expect spans(837) == [(0, 93), (93, 186)]
}

// The middle piece gives up six steps at each end, so the three keep 126, 125 and 125.
test "a long stroke is cut into even pieces" {
  expect spans(1800) == [(0, 132), (132, 269), (269, 400)]
}

test "a stroke is cut only once up to the last step that two tubes hold" {
  expect spans(1719) == [(0, 191), (191, 382)]
  expect spans(1723).size == 3
}

test "a stroke is cut into as few pieces as fit, which differ by a step at most" (length: u16) {
  stroke = bar(0, 0, Int(length % 6000))
  sizes = pieces_of(stroke, 0, meter).map(piece => Int(piece.run.bends.size))

  // The first tube takes 185 steps. Each one after it takes as many, and its cut leaves out 12.
  expect sizes.size == 1 + max(stroke.steps() - 185, 0).ceil_div(197)
  expect sizes.all(size => sizes.all(other => size - other <= 1))
}

test "the two sides of a cut leave room for each other's glass" {
  [left, right] = pieces_of(bar(0, 0, 900), 0, meter) else panic("there should be two")
  expect not left.start.is_cut and left.end.is_cut and right.start.is_cut and not right.end.is_cut
  gap = foot_before(right.start.pose, :standard) - foot_after(left.end.pose, :standard)
  expect gap.x.is_near(18.0, 0.01)
}

test "a reversed piece runs from its old end to its old start" {
  piece = pieces_of(bar(0, 0, 900), 0, meter)[0]
  backward = piece.reversed()
  expect backward.start.is_cut and not backward.end.is_cut
  expect is_same_pose(
    backward.start.pose.after(backward.run.bends),
    piece.start.pose.turned_around(),
  )
}

// The claims compare a piece's bends and tips with its stroke's. This checks where those lead.
test "either way round, a piece passes through each place that its stroke does" (
  pen: [(u8, u8); 5],
  glass: Glass,
) {
  curve = ease(points(pen.map(((x, y)) => (Int(x) * 3, Int(y) * 3))), glass)
  places = places_along(curve.start, curve.run)
  for piece in pieces_of(Stroke { group: Group { color: :red }, curve }, 0, Limits {
    glass,
    length: 600,
  }) {
    from = if piece.span.from == 0 { 0 } else { piece.span.from + 6 }
    to = if piece.span.to == places.size - 1 { piece.span.to } else { piece.span.to - 6 }
    backward = piece.reversed()
    forward_places = places_along(piece.start.pose, piece.run)
    backward_places = places_along(backward.start.pose, backward.run).reversed()
    expect forward_places.size == to - from + 1 and backward_places.size == to - from + 1
    for i, place in places[from..to + 1] {
      expect is_same_pose(forward_places[i], place)
      expect is_same_pose(backward_places[i].turned_around(), place)
    }
  }
}

fn places_along(start: Pose, run: Run) -> List<Pose> {
  var places: List<Pose> = [start]
  for bend in run.bends { places.push(places[places.size - 1].after([bend])) }
  places
}

test "a stroke that's just too long for the shortest tube leaves glass on both sides of its cut" {
  for (glass, steps) in [(Glass.fine, 164), (:slim, 124), (:standard, 97), (:heavy, 60)] {
    curve = ease(points([(0, 0), (steps * glass.tightest_radius / 4, 0)]), glass)
    pieces =
      pieces_of(Stroke { group: Group { color: :red }, curve }, 0, Limits { glass, length: 600 })
    expect pieces.map(piece => Int(piece.run.bends.size)) == [(steps + 1) / 2 - 6, steps / 2 - 6]
  }
}
