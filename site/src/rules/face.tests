import ./ease { ease }
import ./group { Group }
import ./helpers { bar, first_piece, points, strays, tightest_radius }
import ./piece { Stroke }
import ./relief { Ramp }

fn spots_of(face: Face) -> List<Spot> {
  var pose = copy face.start
  pose.trace(face.run.bends)
}

test "a straight stroke rises by a layer over three bend radii, and is level on both sides" {
  relief = Relief { ramps: [Ramp { middle: 50, rise: 1.0 }] }
  spots = spots_of(Face.of(first_piece(bar(0, 0, 450)), relief) else panic("it should bend"))
  expect spots.all(spot => spot.x > 198.0 or spot.z == 0.0)
  expect spots.all(spot => spot.x < 252.0 or spot.z.is_near(-14.0, 0.1))
  expect spots[spots.size - 1].x.is_near(450.0, 0.1)
}

test "a ramp can't be at an end, or lead out of the levels" {
  piece = first_piece(bar(0, 0, 450))
  for (level, middle, rise, is_made) in [
    (0, 12, 1.0, true), (0, 11, 1.0, false), (0, 88, -1.0, true), (0, 89, -1.0, false),
    (4, 50, 1.0, false), (-1, 50, -1.0, false),
  ] {
    relief = Relief { level: Level(level), ramps: [Ramp { middle: Size(middle), rise }] }
    expect (Face.of(piece, relief) is not none) == is_made
  }
}

test "ramps through tight bends are gentle, keep to the line and end level" (
  pen: [(u8, u8); 6],
  places: [(u8, Bool); 3],
  glass: Glass,
) {
  curve = ease(points(pen.map(((x, y)) => (Int(x), Int(y)))), glass)
  piece = first_piece(Stroke { group: Group { color: :red }, curve })
  steps = piece.run.bends.size
  ramps = places.map(((at, is_up)) => {
    Ramp { middle: 12 + Int(at) % max(steps - 23, 1), rise: if is_up { 1.0 } else { -1.0 } }
  })

  face = Face.of(piece, Relief { level: 1, ramps }) else return
  spots = spots_of(face)
  (raised, flat) = (spots.map(spot => spot.xy()), front_view(piece.start.pose, piece.run))
  expect tightest_radius(spots) >= glass.radius() - 0.01
  expect max(strays(raised, flat), strays(flat, raised)) <= glass.radius() / 2.0
  expect face.end.heading.z.abs() < 1e-4 and face.end.side.z.abs() < 1e-4
  expect face.end.heading.dot(piece.end.pose.heading) > 0.9999
}
