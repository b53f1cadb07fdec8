import vectors { vec2, vec3 }
import ./helpers { is_same_pose, points, tightest_radius }
import ./run { millimeters }

fn pose(x: i8, y: i8, bearing: i8) -> Pose {
  Pose.on_face(vec2(F64(x), F64(y)), F64(bearing) / 20.0)
}

test "a link stays behind the face, and lands on the next stroke" (
  x: i8,
  y: i8,
  leaving: i8,
  arriving: i8,
  glass: Glass,
) {
  (end, start) = (pose(0, 0, leaving), pose(x, y, arriving))
  made = link(end, start, glass)
  var walker = copy end
  spots = walker.trace(diving_elbow(glass).bends + made.bends + rising_elbow(glass).bends)
  expect is_same_pose(walker, start)
  expect spots.all(spot => -0.01 < spot.z < wall_depth(glass))
  expect tightest_radius(spots) >= glass.radius() - 0.01

  distance = (foot_before(start, glass) - foot_after(end, glass)).length()
  expect millimeters(made.length).is_near(link_length(distance, glass), 0.01)
}

// The proofs leave open whether a link's figures are numbers, so this tries the odd distances and
// the angles at which a roll wraps round.
test "a link lands from any distance, however its ends are squared up" {
  for glass in Glass.all {
    radius = glass.radius()
    for distance in [0.0, 1e-300, 1e-9, 2.0 * radius - 1e-14, 2.0 * radius, 1900.0] {
      for quarters in 0..64 {
        (leaving, across, arriving) =
          (facing(quarters), facing(quarters / 4), facing(quarters / 16))
        end = Pose.on_face(-leaving * radius, leaving.y.atan2(leaving.x))
        start = Pose.on_face(across * distance + arriving * radius, arriving.y.atan2(arriving.x))
        bends =
          diving_elbow(glass).bends + link(end, start, glass).bends + rising_elbow(glass).bends
        expect is_same_pose(end.after(bends), start)
      }
    }
  }
}

fn facing(quarters: Int) -> Point { points([(1, 0), (0, 1), (-1, 0), (0, -1)])[quarters % 4] }

test "a link whose feet are in the same place is a keyhole" {
  made = link(pose(0, 0, 0), pose(36, 0, 0), :standard)

  // It turns by a sixth of a circle, five sixths and a sixth again.
  expect millimeters(made.length).is_near(tau * 18.0 * 7.0 / 6.0, 0.01)
}

test "an electrode and an elbow lead from the wall to a stroke" (bearing: i8, glass: Glass) {
  start = pose(50, 60, bearing)
  bends = electrode(glass).bends + rising_elbow(glass).bends
  expect is_same_pose(wall_pose(start, glass).after(bends), start)
}

test "a link to a place that isn't a number is lost" {
  expect link(pose(0, 0, 0), Pose.on_face(vec2(F64.nan(), 0.0), 0.0), :standard) fails LostLink {}
}

test "a link that drops and goes round corners still lands, unless they're too close" (
  corners: [(i8, i8); 2],
  count: u8,
  drop: u8,
  x: i8,
  arriving: i8,
  glass: Glass,
) {
  (end, start) = (pose(0, 0, 0), pose(x, 50, arriving).moved(vec3(0.0, 0.0, -14.0)))
  detour = Detour {
    drop: drop % 4,
    corners: points(corners[..count % 3].map(it => (Int(it.0) * 3, Int(it.1) * 3))),
  }

  made = link(end, start, glass, detour) catch LostLink(_) {
    expect not detour.corners.is_empty()
    return
  }

  var walker = copy end
  spots = walker.trace(diving_elbow(glass).bends + made.bends + rising_elbow(glass).bends)
  expect is_same_pose(walker, start) and tightest_radius(spots) >= glass.radius() - 0.01
}

test "a link with a corner runs across at the depth that it dropped to" {
  detour = Detour { drop: 1, corners: [vec2(18.0, 100.0)] }
  var walker = pose(0, 0, 0)
  made = link(walker, pose(118, 100, 0), :standard, detour)
  spots = walker.trace(diving_elbow(:standard).bends + made.bends)
  for place in [vec3(18.0, 82.0, 50.0), vec3(36.0, 100.0, 50.0), vec3(100.0, 100.0, 32.0)] {
    expect spots.any(spot => (spot - place).length() < 0.01)
  }
}
