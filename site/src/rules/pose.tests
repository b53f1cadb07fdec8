import math { pi }
import vectors { vec2 }
import ./glass { Glass }
import ./run { Run, quarter_turn }

fn is_at(pose: Pose, x: F64, y: F64, z: F64) -> Bool { (pose.at - vec3(x, y, z)).length() < 0.01 }

test "a quarter turn on the face goes clockwise" {
  var run = Run(:standard)
  run.go_straight(100_000)
  run.curl(quarter_turn)
  end = Pose.on_face(vec2(10.0, 20.0), 0.0).after(run.bends)
  expect is_at(end, 128.0, 38.0, 0.0)
  expect end.bearing().is_near(pi / 2.0, 1e-5)
}

test "after a quarter roll, the same turn goes back toward the wall" {
  var run = Run(:standard)
  run.roll(quarter_turn)
  run.curl(quarter_turn)
  expect is_at(Pose.on_face(vec2(0.0, 0.0), 0.0).after(run.bends), 18.0, 0.0, 18.0)
}

test "a traced circle keeps its radius, and comes back to its start" {
  var run = Run(:slim)
  run.curl(4 * quarter_turn)
  var pose = Pose.on_face(vec2(0.0, 0.0), 0.0)
  spots = pose.trace(run.bends)
  expect spots.size > 20
  expect spots.all(spot => (spot - vec3(0.0, 15.0, 0.0)).length().is_near(15.0, 0.01))
  expect is_at(pose, 0.0, 0.0, 0.0)
}

test "tracing gives a spot after each gentle step" (turns: List<i8>, glass: Glass) {
  var run = Run(glass)
  for turn in turns { run.steer(glass.tightest_radius * 250, F64(turn) / 100.0) }
  start = Pose.on_face(vec2(3.0, 4.0), 1.0)
  var pose = copy start
  expect pose.trace(run.bends)
    == List.filled_by(turns.size + 1, i => start.after(run.bends[..i]).at)
}

test "a reversed run leads back to where the run began" (turns: List<i8>) {
  var run = Run(:fine)
  for turn in turns { run.steer(5000, F64(turn) / 100.0) }
  end = Pose.on_face(vec2(3.0, 4.0), 1.0).after(run.bends)
  expect is_at(end.turned_around().after(run.reversed().bends), 3.0, 4.0, 0.0)
}
