import ./backwork { wall_depth }
import ./ease { ease }
import ./face { Level }
import ./glass { Glass }
import ./helpers { bar, points, tightest_radius }
import ./piece { Stroke, pieces_of }
import ./tube { tubes_along }

fn piece_of(stroke: Stroke, limits: Limits) -> Piece { pieces_of(stroke, 0, limits)[0] }

// Flat, this bar's tube is 596.55 mm long. Each level adds 14 mm to both of its electrodes.
test "a piece can't be set so far forward that it wouldn't fit in a tube" {
  limits = Limits { length: 625 }
  piece = piece_of(bar(0, 0, 432), limits)
  expect Mount.of(Face.level(piece, 1), limits)?.start.electrode.length == 68_000
  expect Mount.of(Face.level(piece, 2), limits) is none
}

test "a tube goes from the wall to each piece at its level, and back to the wall" (
  pens: [([(u8, u8); 3], Level); 3],
  glass: Glass,
) {
  limits = Limits { glass, length: 4000 }
  mounts = pens.map(((pen, level)) => {
    curve = ease(points(pen.map(((x, y)) => (Int(x), Int(y)))), glass)
    face = Face.level(piece_of(Stroke { color: :red, curve }, limits), level)
    expect face.start.at.z == -F64(level * (glass.diameter + 2))
    Mount.of(face, limits) else panic("it should fit")
  })

  for tube in tubes_along(mounts, :red, limits) {
    spots = tube.spots()
    expect tightest_radius(spots) >= glass.radius() - 0.01
    expect spots.all(spot => wall_depth(glass) - spot.z < 8.0 * glass.radius())
    for end in [spots[0], spots[spots.size - 1]] { expect end.z.is_near(wall_depth(glass), 0.1) }
    for mount in tube.mounts {
      for tip in [mount.face.start, mount.face.end] {
        expect spots.any(spot => (spot - tip.at).length() < 0.1)
      }
    }
  }
}
