import ./backwork { Swing, wall_depth }
import ./ease { ease, most_sway }
import ./glass { Glass }
import ./group { Group }
import ./helpers { bar, check_traced, first_piece, points, strays }
import ./piece { Stroke }
import ./relief { Level }
import ./tube { tubes_along }

// Flat, this bar's tube is 596.55 mm long. Each level adds 14 mm to both of its electrodes.
test "a piece can't be set so far forward that it wouldn't fit in a tube" {
  limits = Limits { length: 625 }
  piece = first_piece(bar(0, 0, 432), limits.length)
  expect Mount.of(Face.at_level(piece, 1), Elbow {}, Elbow {}, limits)?.start.electrode.length
    == 68_000
  expect Mount.of(Face.at_level(piece, 2), Elbow {}, Elbow {}, limits) is none
}

test "an end may stop up to a radius and a half short, but not at a cut, and a dot not at all" {
  (limits, plain) = (Limits { length: 1000 }, Elbow {})
  face = Face.at_level(first_piece(bar(0, 0, 900), limits.length), 0)
  expect Mount.of(face, Elbow { setback: 6 }, plain, limits)?.start.top.at.x == 27.0
  expect Mount.of(face, Elbow { setback: 7 }, plain, limits) is none
  expect Mount.of(face, plain, Elbow { setback: 1 }, limits) is none
  expect Mount.of(face, plain, Elbow { swing: 1000 }, limits) is none
  dot = Face.at_level(first_piece(bar(0, 0, 0), limits.length), 0)
  expect Mount.of(dot, Elbow { setback: 1 }, plain, limits) is none
}

// These scribbles are small, so that their glass is often far from the pen to begin with.
test "however short its ends stop, a stroke stays within three radii of the pen" (
  pen: [(u8, u8); 5],
  glass: Glass,
) {
  line = points(pen.map(((x, y)) => (Int(x) / 3, Int(y) / 3)))
  curve = ease(line, glass)
  var pose = copy curve.start
  whole = pose.trace(curve.run.bends).map(spot => spot.xy())
  lit = whole[curve.leeway.setback..whole.size - curve.leeway.setback]
  sway = if curve.leeway.can_sway { most_sway } else { 0.0 }
  expect max(strays(lit, line), strays(line, lit)) <= (3.0 - sway) * glass.radius()
}

test "a tube goes from the wall to each piece, whatever its level and elbows, and back" (
  pens: [([(u8, u8); 3], Level, [(u8, Swing, u16); 2]); 3],
  glass: Glass,
) {
  limits = Limits { glass, length: 4000 }
  mounts = pens.map(((pen, level, ends)) => {
    curve = ease(points(pen.map(((x, y)) => (Int(x), Int(y)))), glass)
    face = Face.at_level(first_piece(Stroke { group: Group { color: :red }, curve }), level)
    expect face.start.at.z == -F64(level * (glass.diameter + 2))
    shapes = ends.map(((setback, swing, reach)) => {
      Elbow { setback: Int(setback) % (curve.leeway.setback + 1), swing, reach }
    })

    Mount.of(face, shapes[0], shapes[1], limits) else panic("it should fit")
  })

  for tube in tubes_along(mounts, Group { color: :red }, limits) {
    spots = tube.spots()
    check_traced(spots, limits)
    expect spots.all(spot => wall_depth(glass) - spot.z < 8.0 * glass.radius())
    for mount in tube.mounts {
      var pose = copy mount.face.start
      whole = pose.trace(mount.face.run.bends)
      for lit in whole[mount.start.shape.setback..whole.size - mount.end.shape.setback] {
        expect spots.any(spot => (spot - lit).length() < 0.1)
      }
    }
  }
}
