// Where a run of bends goes in space. Distances are in millimeters, with x to the right, y downward
// and z from the face of the sign back toward the wall.
import vectors { Vec2, Vec3, vec3 }
import ./run { Bend, millimeters, radians }

pub type Point = Vec2<F64>
pub type Spot = Vec3<F64>

// A traced arc has a spot at least this often, in radians, which is enough to look round.
const finest_turn = 0.26

// A place on the glass, the way that it's going, and the side toward which a positive turn bends
// it.
pub data Pose { at: Spot, heading: Spot, side: Spot }

// A pose on the face of the sign, where a positive turn is clockwise.
pub fn Pose.on_face(at: Point, bearing: F64) -> Pose {
  (sin, cos) = (bearing.sin(), bearing.cos())
  Pose { at: vec3(at.x, at.y, 0.0), heading: vec3(cos, sin, 0.0), side: vec3(-sin, cos, 0.0) }
}

pub fn Pose.bearing(self) -> F64 { @heading.y.atan2(@heading.x) }

// Whether it's in the same place as the other, and faces the other way.
pub spec fn Pose.is_opposite(self, other: Pose) -> Bool {
  identical(@at, other.at) and identical(@heading, -other.heading) and identical(@side, -other.side)
}

pub fn Pose.turned_around(self) -> Pose { Pose { at: @at, heading: -@heading, side: -@side } }

pub fn Pose.moved(self, offset: Spot) -> Pose { Pose { ..self, at: @at + offset } }

// The roll after which a positive turn bends it toward this direction.
pub fn Pose.roll_toward(self, way: Spot) -> F64 {
  way.dot(@heading.cross(@side)).atan2(way.dot(@side))
}

pub fn Pose.after(self, bends: [Bend]) -> Pose {
  claim never panics

  var pose = self
  for bend in bends {
    pose = pose.rolled(radians(bend.roll)).along(millimeters(bend.length), radians(bend.turn))
  }

  pose
}

// Follows the bends, and returns spots along them from the first to the last.
pub fn Pose.trace(edit self, bends: [Bend]) -> List<Spot> {
  claim not result.is_empty()

  var spots: List<Spot> = [@at]
  for bend in bends {
    self = @rolled(radians(bend.roll))
    if bend.length == 0 { continue }
    (length, turn) = (millimeters(bend.length), radians(bend.turn))
    parts = (turn.abs() / finest_turn).ceil().to_int_clamped(low: 1)
    for _ in 0..parts {
      self = @along(length / F64(parts), turn / F64(parts))
      spots.push(@at)
    }
  }

  spots
}

// The directions are squared up first. Otherwise each roll would multiply the error from rounding.
fn Pose.rolled(self, angle: F64) -> Pose {
  if angle == 0.0 { return self }
  heading = @heading.normalize_or_zero()
  across = heading.cross(@side).normalize_or_zero()
  Pose { at: @at, heading, side: across.cross(heading) * angle.cos() + across * angle.sin() }
}

fn Pose.along(self, length: F64, turn: F64) -> Pose {
  if turn == 0.0 { return Pose { ..self, at: @at + @heading * length } }
  (sin, cos, radius) = (turn.sin(), turn.cos(), length / turn)
  Pose {
    at: @at + @heading * (radius * sin) + @side * (radius * (1.0 - cos)),
    heading: @heading * cos + @side * sin,
    side: @side * cos - @heading * sin,
  }
}
