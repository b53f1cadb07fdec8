// The glass behind the face of the sign. Each stroke rises to the face through an elbow, and dives
// back through another. From there the tube goes on either by a link to the next stroke's elbow, or
// straight to the wall, where it ends in an electrode.
import math { pi, tau }
import vectors { Vec3, vec3 }
import ./glass { Glass }
import ./line { turn_at }
import ./pose { Point, Pose }
import ./run { Bend, Microns, Microradians, Run, curl_length, microns, microradians, quarter_turn }

// The face of the sign stands this many bend radii out from the wall.
const radii_to_wall = 4

pub fn wall_depth(glass: Glass) -> F64 { F64(radii_to_wall) * glass.radius() }

// Glass is set forward or back in layers of this many millimeters, which leaves 2 between them.
pub fn layer_depth(glass: Glass) -> F64 { F64(glass.diameter) + 2.0 }

pub fn elbow_length(glass: Glass) -> Microns { curl_length(glass, quarter_turn) }

pub fn electrode_length(glass: Glass) -> Microns {
  (radii_to_wall - 1) * glass.tightest_radius * 1000
}

// How an elbow gets out of the way of other glass. Going out from its stroke, it starts `setback`
// steps early, swings to one side, and reaches straight on before it turns toward the wall.
pub data Elbow { setback: Size = 0, swing: Swing = 0, reach: Microns = 0 }

pub type Swing = Microradians where -2 * quarter_turn <= it <= 2 * quarter_turn

pub fn rising_elbow(glass: Glass, shape: Elbow = Elbow {}) -> Run {
  claim result.glass == glass
  claim if shape == Elbow {} { result.length == elbow_length(glass) }

  var run = Run(glass)
  run.curl(quarter_turn)
  run.roll(-quarter_turn)
  run.go_straight(shape.reach)
  run.curl(-shape.swing)
  run
}

pub fn diving_elbow(glass: Glass, shape: Elbow = Elbow {}) -> Run {
  claim result.glass == glass
  claim if shape == Elbow {} { result.length == elbow_length(glass) }

  var run = Run(glass)
  run.curl(shape.swing)
  run.go_straight(shape.reach)
  run.roll(quarter_turn)
  run.curl(quarter_turn)
  run
}

// Where an elbow that goes out from `tip` turns toward the wall.
pub fn Elbow.top(self, tip: Pose, glass: Glass) -> Pose {
  tip.after([Bend { length: curl_length(glass, @swing), turn: @swing }, Bend { length: @reach }])
}

pub fn electrode(glass: Glass) -> Run {
  claim result.glass == glass and result.length == electrode_length(glass)

  var run = Run(glass)
  run.go_straight(electrode_length(glass))
  run
}

// The electrode for an elbow whose top may be in front of the face, or behind it.
pub fn electrode_to(top: Pose, glass: Glass) -> Run? {
  claim if result is some(run) { run.glass == glass }

  var run = Run(glass)
  run.go_straight(try microns(wall_depth(glass) - glass.radius() - top.at.z))
  run
}

// Seen from the front, where the glass comes up to a stroke's start, and goes down after its end.
pub fn foot_before(start: Pose, glass: Glass) -> Point {
  (start.at - start.heading * glass.radius()).xy()
}

pub fn foot_after(end: Pose, glass: Glass) -> Point { (end.at + end.heading * glass.radius()).xy() }

// Where a tube has to leave the wall, for an electrode and an elbow to bring it to `start`.
pub fn wall_pose(start: Pose, glass: Glass) -> Pose {
  at = Vec3.of(foot_before(start, glass), wall_depth(glass))
  Pose { at, heading: vec3(0.0, 0.0, -1.0), side: start.heading }
}

// How a link gets round other glass. It drops by some layers more than it has to before it runs
// across, and it goes by way of some corners, which are rounded.
pub data Detour { drop: Size = 0, corners: List<Point> = [] }

// The U of glass that joins the elbow after `end` to the elbow before `start`. If one is further
// forward, its side of the U is longer.
pub fn link(end: Pose, start: Pose, glass: Glass, detour: Detour = Detour {}) -> Run {
  claim if succeeds { result.glass == glass }

  (from, to) = (foot_after(end, glass), foot_before(start, glass))
  distance = (to - from).length()
  leaving = bearing_of((detour.corners.first() else to) - from)
  arriving = bearing_of(to - (detour.corners.last() else from))
  is_direct = detour.corners.is_empty()
  flare = microradians(if is_direct { flare_for(distance, glass) } else { 0.0 }) else link_is_lost()
  back = max(end.at.z, start.at.z) + F64(detour.drop) * layer_depth(glass)
  var run = Run(glass)
  run.roll(roll_by(leaving - end.bearing() - pi))
  run.go_straight(microns(back - end.at.z) else link_is_lost())
  run.curl(-flare)
  run.curl(quarter_turn + flare)
  if is_direct {
    run.go_straight(microns(straight_for(distance, glass)) else link_is_lost())
  } else {
    weave(edit run, [from] + detour.corners + [to])
  }

  run.curl(quarter_turn + flare)
  run.curl(-flare)
  run.go_straight(microns(back - start.at.z) else link_is_lost())
  run.roll(roll_by(arriving + pi - start.bearing()))
  run
}

// The level part of a link that has corners. The U's own bends take a radius from each end.
fn weave(edit run: Run, path: [Point]) {
  require path.size >= 2
  claim run.glass == old run.glass

  radius = run.glass.radius()
  var taken = radius
  run.roll(quarter_turn)
  for i in 1..path.size {
    turn = if i + 1 < path.size { turn_at(path, i) } else { 0.0 }
    next = if i + 1 < path.size { radius * (turn.abs() / 2.0).tan() } else { radius }
    run.go_straight(microns((path[i] - path[i - 1]).length() - taken - next) else link_is_lost())
    run.curl(microradians(turn) else link_is_lost())
    taken = next
  }

  run.roll(-quarter_turn)
}

fn bearing_of(way: Point) -> F64 { way.y.atan2(way.x) }

fn roll_by(angle: F64) -> Microradians { microradians(angle.floor_mod(tau)) else link_is_lost() }

// A link's angles or length weren't numbers, or its corners were too close together to be rounded.
pub data LostLink {}

// Without corners, this takes a tip whose place or direction isn't a number. The prover can't
// follow sines and arctangents, so it can't rule that out.
fn link_is_lost() -> never { fail LostLink {} }

// The length of a link whose feet are `distance` apart, in millimeters, without making it.
pub fn link_length(distance: F64, glass: Glass) -> F64 {
  (pi + 4.0 * flare_for(distance, glass)) * glass.radius() + straight_for(distance, glass)
}

// If the feet are too close for a U, its sides first flare out by this angle, like a keyhole's.
fn flare_for(distance: F64, glass: Glass) -> F64 {
  if distance >= 2.0 * glass.radius() { return 0.0 }
  (0.5 + distance / (4.0 * glass.radius())).acos()
}

fn straight_for(distance: F64, glass: Glass) -> F64 { max(distance - 2.0 * glass.radius(), 0.0) }
