import random
import vectors { vec2 }
import ./helpers { points }

test "respacing spreads points evenly round a corner, and skips repeats" {
  expect respaced(points([(0, 0), (20, 0), (20, 0), (20, 20)]), 10.0)
    == points([(0, 0), (10, 0), (20, 0), (20, 10), (20, 20)])
}

expect respaced(points([(5, 5)]), 10.0) == points([(5, 5), (5, 5)])

// The measure of how far glass strays relies on this, and so does the tests' own measure.
test "respaced points lie on the line, and leave no part of it far from one" (
  corners: [(u8, u8); 4],
  shrink: u8,
) {
  line = points(corners.map(((x, y)) => (Int(x), Int(y)))).map(it => it / (1.0 + F64(shrink % 64)))
  spread = respaced(line, 4.5)
  expect spread.all(point => distance_to(line, point) < 1e-6)
  for i in 1..line.size {
    for part in 0..=20 {
      place = line[i - 1].mix(line[i], F64(part) / 20.0)
      expect spread.any(point => (point - place).length() <= 0.75 * 4.5)
    }
  }
}

// Such a line's middle falls on its repeated point, to within rounding.
test "respacing keeps to a line that stops and retraces itself" (seed: u32) {
  var rng = random.new(seed)
  for _ in 0..20 {
    out = points([(0, 0), (rng.below(30), rng.below(30)), (rng.below(200), rng.below(200))])
    line = out + out.reversed()
    expect respaced(line, 4.5).all(point => distance_to(line, point) < 1e-6)
  }
}

test "the distance to a line is to its nearest part, which may be an end" {
  line = points([(0, 0), (100, 0)])
  expect distance_to(line, vec2(50.0, 7.0)) == 7.0
  expect distance_to(line, vec2(103.0, 4.0)) == 5.0
}

test "points stay near others if each has one in reach, whatever their order" (
  these: [(u8, u8); 3],
  those: [(u8, u8); 8],
  distance: u8,
) {
  line = points(these.map(((x, y)) => (Int(x), Int(y))))
  others = points(those.map(((x, y)) => (Int(x), Int(y))))
  expect stays_near(line, others, F64(distance))
    == line.all(point => others.any(other => (other - point).length() <= F64(distance)))
}

test "a point that isn't a number is near nothing" {
  (lost, found) = ([vec2(F64.nan(), 0.0)], points([(0, 0)]))
  expect not stays_near(lost, found, 1e9) and not stays_near(found, lost, 1e9)
}
