import math

test "steering gives a gentle turn in full, and holds back a sharp one" {
  var run = Run(:standard)
  run.steer(9000, 0.1)
  run.steer(9000, 3.0)
  run.steer(9000, -3.0)

  // 9 mm of an 18 mm circle is half a radian.
  expect run.bends.map(bend => bend.turn) == [100_000, 500_000, -500_000]
  expect run.length == 27_000
}

test "steering turns as hard as it can for an angle that's too large to count" {
  var run = Run(:standard)
  for angle in [1e300, -F64.infinity()] { run.steer(9000, angle) }
  expect run.bends.map(bend => bend.turn) == [500_000, -500_000]
}

test "a curl is as long as that much of the tightest circle" {
  var run = Run(:heavy)
  run.curl(-2_000_000)
  expect run.bends == [Bend { length: 50_000, turn: -2_000_000 }]
}

test "a length or an angle that makes no sense is refused" {
  expect microns(1.5) == 1500 and microns(-1.0) is none and microns(F64.nan()) is none
  expect microradians(7.0) is none and microradians(F64.nan()) is none

  // A link's roll can be anything short of a full turn.
  expect microradians(math.tau) == 6_283_185
}
