// The lit glass of a piece, at the depths where it has been set.
import vectors { Vec3, vec2, vec3 }
import ./backwork { layer_depth }
import ./ease { most_sway, step_length }
import ./glass { Glass }
import ./line { is_within, stays_near }
import ./piece { Piece }
import ./pose { Point, Pose, Spot }
import ./relief { Level, Relief }
import ./run { Bend, Run, microns, microradians, millimeters, radians }

// It has the piece's own bends, unless it rises or dips. Then it has been measured from the front.
pub type Face {
  pub readonly piece: Piece,
  pub readonly relief: Relief,
  pub readonly start: Pose,
  pub readonly end: Pose,
  pub readonly run: Run,
}
  claim @run.glass == @piece.run.glass
  claim identical(@start, lifted(@piece.start.pose, @relief.level, @run.glass))
  claim (@run == @piece.run and identical(@end, lifted(@piece.end.pose, @relief.level, @run.glass)))
    or (@piece.leeway.can_sway
      and keeps_to(@piece, @start, @run)
      and identical(@end, @start.after(@run.bends)))

fn lifted(pose: Pose, level: Level, glass: Glass) -> Pose {
  pose.moved(vec3(0.0, 0.0, -F64(level) * layer_depth(glass)))
}

spec fn keeps_to(piece: Piece, start: Pose, run: Run) -> Bool {
  opaque

  (flat, raised) = (front_view(piece.start.pose, piece.run), front_view(start, run))
  is_within(flat, raised, most_sway * run.glass.radius())
    and is_within(raised, flat, most_sway * run.glass.radius())
}

fn front_view(start: Pose, run: Run) -> List<Point> {
  claim not result.is_empty()

  var pose = start
  pose.trace(run.bends).map(spot => spot.xy())
}

pub fn Face.at_level(take piece: Piece, level: Level) -> Face {
  claim identical(result.piece, piece) and result.run == piece.run

  start = lifted(piece.start.pose, level, piece.run.glass)
  end = lifted(piece.end.pose, level, piece.run.glass)
  Face { relief: Relief { level }, start, end, run: copy piece.run, piece }
}

// This is none if the glass can't take those ramps and keep to its line.
pub fn Face.of(take piece: Piece, relief: Relief) -> Face? {
  claim if result is some(face) { identical(face.piece, piece) }

  level = Face.at_level(piece, relief.level)
  if relief.ramps.is_empty() { return level }
  if not piece.leeway.can_sway or not relief.suits(piece.run.bends.size) { return none }

  run = try ramped(piece.run, level.start, relief)
  (flat, raised) = (front_view(piece.start.pose, piece.run), front_view(level.start, run))
  sway = most_sway * run.glass.radius()
  if not stays_near(flat, raised, sway) or not stays_near(raised, flat, sway) { return none }
  Face { piece, relief, start: level.start, end: level.start.after(run.bends), run }
}

// Each step of a ramp ends with the bearing that the flat glass has there, and aims at the depth
// that's wanted a step later. So an error in depth doesn't grow.
fn ramped(flat: Run, start: Pose, relief: Relief) -> Run? {
  claim if result is some(run) { run.glass == flat.glass }

  (step, layer) = (millimeters(step_length(flat.glass)), layer_depth(flat.glass))
  var run = Run(flat.glass), pose = start, bearing = start.bearing()
  for i, bend in flat.bends {
    done = run.bends.size
    bearing += radians(bend.turn)
    if not relief.slopes_at(i) {
      run.steer(bend.length, radians(bend.turn))
    } else if relief.slopes_at(i + 1) {
      slope = (-relief.level_at(i + 2) * layer - pose.at.z) / (2.0 * step)
      try turn_to(edit run, pose, try vec3(bearing.cos(), bearing.sin(), slope).normalize(), step)
    } else {
      level = Pose.on_face(vec2(0.0, 0.0), bearing)
      try turn_to(edit run, pose, level.heading, step)
      run.roll(try microradians(pose.after(run.bends[done..]).roll_toward(level.side)))
    }

    pose = pose.after(run.bends[done..])
  }

  run
}

// Goes on by `step` as it's seen from the front, or further if that would be too tight a bend.
fn turn_to(edit run: Run, pose: Pose, heading: Spot, step: F64) -> ()? {
  claim run.glass == old run.glass

  turn = pose.heading.cross(heading).length().atan2(pose.heading.dot(heading))
  length = 2.0 * step / (pose.heading.xy().length() + heading.xy().length())
  run.roll(try microradians(pose.roll_toward(heading)))
  run.steer(try microns(max(length, turn * run.glass.radius() + 0.001)), turn)
  some(())
}

// Where the glass starts if it leaves out this many steps. The pose faces away from the stroke.
pub fn Face.first_tip(self, setback: Size) -> Pose {
  require setback <= @run.bends.size

  @start.after(@run.bends[..setback]).turned_around()
}

// The same for where it ends.
pub fn Face.last_tip(self, setback: Size) -> Pose {
  require setback <= @run.bends.size

  back = @run.bends[@run.bends.size - setback..].reversed()
    .map(bend => Bend { ..bend, turn: -bend.turn })
  @end.turned_around().after(back).turned_around()
}
