import vectors { vec2 }
import ./color { Color }
import ./ease { ease }
import ./glass { Glass }
import ./line { distance_to, respaced }
import ./piece { Stroke }
import ./pose { Point, Pose, Spot }

pub fn points(pairs: [(Int, Int)]) -> List<Point> { pairs.map(((x, y)) => vec2(F64(x), F64(y))) }

// Corners that go down and up by turns, from (200, 350).
pub fn zigzag(corners: Size, across: Int, down: Int) -> List<(Int, Int)> {
  List.filled_by(corners, i => (200 + i * across, 350 + i % 2 * down))
}

// How far any point of the first line is from the second.
pub fn strays(line: [Point], other: [Point]) -> F64 {
  respaced(line, 4.0).map(point => distance_to(other, point)).max() else 0.0
}

// How far a stroke's glass gets from the pen's line, or that from the glass, in bend radii.
pub fn gap_in_radii(pen: [Point], glass: Glass) -> F64 {
  curve = ease(pen, glass)
  var pose = copy curve.start
  lit = pose.trace(curve.run.bends).map(spot => spot.xy())
  max(strays(lit, pen), strays(pen, lit)) / glass.radius()
}

// Measures traced glass without looking at its bends, by the circle through each three spots.
pub fn tightest_radius(spots: [Spot]) -> F64 {
  var tightest = F64.infinity()
  for i in 2..spots.size {
    (a, b) = (spots[i - 1] - spots[i - 2], spots[i] - spots[i - 1])
    if a.dot(b) < 0.0 { return 0.0 }
    area = a.cross(b).length() / 2.0
    if area > 1e-9 {
      tightest = min(tightest, a.length() * b.length() * (a + b).length() / (4.0 * area))
    }
  }

  tightest
}

pub fn is_same_pose(a: Pose, b: Pose) -> Bool {
  (a.at - b.at).length() < 0.1
    and (a.heading - b.heading).length() < 0.001
    and (a.side - b.side).length() < 0.001
}

// A level stroke of 12 mm glass, which is drawn leftward if its length is negative.
pub fn bar(x: Int, y: Int, length: Int, color: Color = :pink) -> Stroke {
  Stroke { color, curve: ease(points([(x, y), (x + length, y)]), :standard) }
}
