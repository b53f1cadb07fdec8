import vectors { vec2 }
import ./helpers { is_same_pose, tightest_radius }
import ./run { millimeters }

fn pose(x: i8, y: i8, bearing: i8) -> Pose {
  Pose.on_face(vec2(F64(x), F64(y)), F64(bearing) / 20.0)
}

test "a link stays behind the face, and lands on the next stroke" (
  x: i8,
  y: i8,
  leaving: i8,
  arriving: i8,
  glass: Glass,
) {
  (end, start) = (pose(0, 0, leaving), pose(x, y, arriving))
  made = link(end, start, glass)
  var walker = copy end
  spots = walker.trace(diving_elbow(glass).bends + made.bends + rising_elbow(glass).bends)
  expect is_same_pose(walker, start)
  expect spots.all(spot => -0.01 < spot.z < wall_depth(glass))
  expect tightest_radius(spots) >= glass.radius() - 0.01

  distance = (foot_before(start, glass) - foot_after(end, glass)).length()
  expect millimeters(made.length).is_near(link_length(distance, glass), 0.01)
}

test "a link whose feet are in the same place is a keyhole" {
  made = link(pose(0, 0, 0), pose(36, 0, 0), :standard)

  // It turns by a sixth of a circle, five sixths and a sixth again.
  expect millimeters(made.length).is_near(tau * 18.0 * 7.0 / 6.0, 0.01)
}

test "an electrode and an elbow lead from the wall to a stroke" (bearing: i8, glass: Glass) {
  start = pose(50, 60, bearing)
  bends = electrode(glass).bends + rising_elbow(glass).bends
  expect is_same_pose(wall_pose(start, glass).after(bends), start)
}
