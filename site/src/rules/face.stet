// The lit glass of a piece, at the depth where it has been set.
import vectors { vec3 }
import ./backwork { layer_depth }
import ./piece { Piece }
import ./pose { Pose }
import ./run { Run }

// The highest is less than eight bend radii from the wall, in every size of glass.
pub const lowest_level = -1
pub const highest_level = 4

// How many layers in front of the usual depth some glass is.
pub type Level = Int where lowest_level <= it <= highest_level

pub type Face {
  pub readonly piece: Piece,
  pub readonly start: Pose,
  pub readonly end: Pose,
  pub readonly run: Run,
}
  claim @run == @piece.run

pub fn Face.level(take piece: Piece, level: Level) -> Face {
  claim identical(result.piece, piece) and result.run == piece.run

  lift = vec3(0.0, 0.0, -F64(level) * layer_depth(piece.run.glass))
  (start, end) = (piece.start.pose.moved(lift), piece.end.pose.moved(lift))
  Face { start, end, run: copy piece.run, piece }
}
