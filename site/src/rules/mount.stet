// A piece as it's mounted on the wall: its lit glass, and the leg that each end stands on.
import ./backwork { Detour, Elbow, diving_elbow, electrode, electrode_to, rising_elbow }
import ./face { Face }
import ./limits { Limits }
import ./piece { Piece, Tip }
import ./pose { Pose, Spot }
import ./run { Run }

// `top` is where the elbow turns toward the wall. The electrode is only made if a tube ends here.
pub data Leg { shape: Elbow = Elbow {}, top: Pose, elbow: Run, electrode: Run }

// `run` is the glass between its elbows: all of the face's, but for what its ends are allowed to
// leave out. `onward` is the way that a link may take to the next piece, or none if the tube has to
// end here.
pub type Mount {
  pub readonly face: Face,
  pub readonly run: Run,
  pub readonly start: Leg,
  pub readonly end: Leg,
  pub onward: Detour? = Detour {},
}
  claim is_made_for(@start, @face.piece.start, @face.piece)
  claim is_made_for(@end, @face.piece.end, @face.piece)
  claim @run.glass == @face.piece.run.glass
  claim @start.shape.setback + @end.shape.setback < max(@face.run.bends.size, 1)
  claim @run.bends
    == @face.run.bends[@start.shape.setback..@face.run.bends.size - @end.shape.setback]
  claim @start.elbow == rising_elbow(@run.glass, @start.shape)
  claim @end.elbow == diving_elbow(@run.glass, @end.shape)
  claim identical(@start.top, arrival(@face, @start.shape))
  claim identical(@end.top, departure(@face, @end.shape))

// The tops of the elbows that have these shapes, facing the way that the tube goes.
fn arrival(face: Face, shape: Elbow) -> Pose {
  require shape.setback <= face.run.bends.size

  shape.top(face.first_tip(shape.setback), face.run.glass).turned_around()
}

fn departure(face: Face, shape: Elbow) -> Pose {
  require shape.setback <= face.run.bends.size

  shape.top(face.last_tip(shape.setback), face.run.glass)
}

spec fn is_made_for(leg: Leg, tip: Tip, piece: Piece) -> Bool {
  piece.allows(tip, leg.shape)
    and leg.elbow.glass == piece.run.glass
    and leg.electrode.glass == piece.run.glass
}

// At the usual depth, as it would be if nothing were in its way.
pub fn Mount.flat(take piece: Piece) -> Mount {
  claim identical(result.face.piece, piece)
  claim every limits: Limits {
    if piece.fits(limits) { result.fits(limits) }
  }

  (glass, face) = (piece.run.glass, Face.at_level(piece, 0))
  start = Leg {
    top: arrival(face, Elbow {}),
    elbow: rising_elbow(glass),
    electrode: electrode(glass),
  }

  end = Leg {
    top: departure(face, Elbow {}),
    elbow: diving_elbow(glass),
    electrode: electrode(glass),
  }

  Mount { run: copy face.run, face, start, end }
}

// This is none if the piece can't have such elbows, or would then be too long for a tube.
pub fn Mount.of(take face: Face, first: Elbow, last: Elbow, limits: Limits) -> Mount? {
  claim if result is some(mount) { identical(mount.face, face) and mount.fits(limits) }

  (piece, glass, steps) = (face.piece, face.run.glass, face.run.bends.size)
  if not piece.allows(piece.start, first) or not piece.allows(piece.end, last) { return none }
  if first.setback + last.setback >= steps { return none }

  start = try leg_of(first, arrival(face, first), rising_elbow(glass, first))
  end = try leg_of(last, departure(face, last), diving_elbow(glass, last))
  mount = Mount { run: face.run.part(first.setback, steps - last.setback), face, start, end }
  if mount.fits(limits) { mount } else { none }
}

fn leg_of(shape: Elbow, top: Pose, take elbow: Run) -> Leg? {
  Leg { shape, top, electrode: try electrode_to(top, elbow.glass), elbow }
}

// Its glass from one elbow to the other.
pub fn Mount.face_spots(self) -> List<Spot> {
  claim not result.is_empty()

  var pose = @face.first_tip(@start.shape.setback).turned_around()
  pose.trace(@run.bends)
}

// All of its glass that's lit, which includes the elbow at a cut.
pub fn Mount.lit_spots(self) -> List<Spot> {
  claim not result.is_empty()

  (piece, elbow) = (@face.piece, diving_elbow(@run.glass).bends)
  var spots = @face_spots()
  if piece.start.is_cut {
    var tip = @face.first_tip(0)
    spots = tip.trace(elbow)[1..].reversed() + spots
  }

  if piece.end.is_cut {
    var tip = @face.last_tip(0)
    spots.extend(tip.trace(elbow)[1..])
  }

  spots
}

// This includes the elbow at each tip.
pub fn Mount.length(self) -> Int { @start.elbow.length + @run.length + @end.elbow.length }

// Whether it could be a tube by itself.
pub fn Mount.fits(self, limits: Limits) -> Bool {
  @face.piece.run.glass == limits.glass
    and @start.electrode.length + @length() + @end.electrode.length <= limits.length * 1000
}

// Whether it has the same piece as the other, and fits in a tube if that does.
pub spec fn Mount.stands_in_for(self, other: Mount, limits: Limits) -> Bool {
  identical(@face.piece, other.face.piece) and if other.fits(limits) { @fits(limits) }
}
