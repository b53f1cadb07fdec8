// The lit glass of a piece, at the depth where it has been set.
import vectors { vec3 }
import ./backwork { layer_depth }
import ./piece { Piece }
import ./pose { Pose }
import ./run { Bend, Run }

// The highest is less than eight bend radii from the wall, in every size of glass.
pub const lowest_level = -1
pub const highest_level = 4

// How many layers in front of the usual depth some glass is.
pub type Level = Int where lowest_level <= it <= highest_level

pub type Face {
  pub readonly piece: Piece,
  pub readonly start: Pose,
  pub readonly end: Pose,
  pub readonly run: Run,
}
  claim @run == @piece.run

pub fn Face.level(take piece: Piece, level: Level) -> Face {
  claim identical(result.piece, piece) and result.run == piece.run

  lift = vec3(0.0, 0.0, -F64(level) * layer_depth(piece.run.glass))
  (start, end) = (piece.start.pose.moved(lift), piece.end.pose.moved(lift))
  Face { start, end, run: copy piece.run, piece }
}

// Where the glass starts if it leaves out this many steps. The pose faces away from the stroke.
pub fn Face.first_tip(self, setback: Size) -> Pose {
  require setback <= @run.bends.size

  @start.after(@run.bends[..setback]).turned_around()
}

// The same for where it ends.
pub fn Face.last_tip(self, setback: Size) -> Pose {
  require setback <= @run.bends.size

  back = @run.bends[@run.bends.size - setback..].reversed()
    .map(bend => Bend { ..bend, turn: -bend.turn })
  @end.turned_around().after(back).turned_around()
}
