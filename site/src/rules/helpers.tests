import vectors { vec2 }
import ./pose { Point, Spot }

pub fn points(pairs: [(Int, Int)]) -> List<Point> { pairs.map(((x, y)) => vec2(F64(x), F64(y))) }

// Measures traced glass without looking at its bends, by the circle through each three spots.
pub fn tightest_radius(spots: [Spot]) -> F64 {
  var tightest = F64.infinity()
  for i in 2..spots.size {
    (a, b) = (spots[i - 1] - spots[i - 2], spots[i] - spots[i - 1])
    if a.dot(b) < 0.0 { return 0.0 }
    area = a.cross(b).length() / 2.0
    if area > 1e-9 {
      tightest = min(tightest, a.length() * b.length() * (a + b).length() / (4.0 * area))
    }
  }

  tightest
}
