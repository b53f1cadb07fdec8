// A piece as it's mounted on the wall: its lit glass, and the leg that each end stands on.
import ./backwork { diving_elbow, electrode, electrode_to, rising_elbow }
import ./face { Face }
import ./limits { Limits }
import ./piece { Piece }
import ./pose { Pose }
import ./run { Run }

// `top` is where the elbow turns toward the wall. The electrode is only made if a tube ends here.
pub data Leg { top: Pose, elbow: Run, electrode: Run }

pub type Mount { pub readonly face: Face, pub readonly start: Leg, pub readonly end: Leg }
  claim is_made_for(@start, @face.piece) and is_made_for(@end, @face.piece)

spec fn is_made_for(leg: Leg, piece: Piece) -> Bool {
  leg.elbow.glass == piece.run.glass and leg.electrode.glass == piece.run.glass
}

// At the usual depth, as it would be if nothing were in its way.
pub fn Mount.flat(take piece: Piece) -> Mount {
  claim identical(result.face.piece, piece)
  claim every limits: Limits {
    if piece.fits(limits) { result.fits(limits) }
  }

  glass = piece.run.glass
  start = Leg { top: piece.start.pose, elbow: rising_elbow(glass), electrode: electrode(glass) }
  end = Leg { top: piece.end.pose, elbow: diving_elbow(glass), electrode: electrode(glass) }
  Mount { face: Face.level(piece, 0), start, end }
}

// This is none if it would be too long for a tube.
pub fn Mount.of(take face: Face, limits: Limits) -> Mount? {
  claim if result is some(mount) { identical(mount.face, face) and mount.fits(limits) }

  glass = face.piece.run.glass
  start = Leg {
    top: face.start,
    elbow: rising_elbow(glass),
    electrode: try electrode_to(face.start, glass),
  }

  end = Leg {
    top: face.end,
    elbow: diving_elbow(glass),
    electrode: try electrode_to(face.end, glass),
  }

  mount = Mount { face, start, end }
  if mount.fits(limits) { mount } else { none }
}

// This includes the elbow at each tip.
pub fn Mount.length(self) -> Int { @start.elbow.length + @face.run.length + @end.elbow.length }

// Whether it could be a tube by itself.
pub fn Mount.fits(self, limits: Limits) -> Bool {
  @face.piece.run.glass == limits.glass
    and @start.electrode.length + @length() + @end.electrode.length <= limits.length * 1000
}
