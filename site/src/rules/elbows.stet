// Chooses the plainest elbows that keep a piece's two ends clear. Each is checked along with an
// electrode behind it, so that a tube can then be divided at any link.
import math { pi }
import vectors { Vec3 }
import ../drawing/wall { whole_wall }
import ./backwork { Elbow, Swing, diving_elbow, wall_depth }
import ./crowd { Crowd }
import ./ease { most_setback }
import ./face { Face }
import ./glass { Glass }
import ./piece { Piece, Tip }
import ./pose { Pose, Spot }
import ./run { millimeters, quarter_turn, radians }
import ./strand { Strand }

// How much a shape is disliked. The other prices in the search are in the same units.
pub fn price_of(shape: Elbow) -> F64 {
  turn = if shape.swing == 0 { 0.0 } else { 3.0 + 8.0 * radians(shape.swing).abs() / pi }
  F64(shape.setback) + turn + millimeters(shape.reach) / 4.0
}

const shapes = all_shapes()

fn all_shapes() -> List<Elbow> {
  var all = List.filled_by(most_setback + 1, setback => Elbow { setback })
  for setback in [0, most_setback / 2, most_setback] {
    for eighths in [0, 1, -1, 2, -2, 3, -3] {
      for reach in [0, 20_000, 45_000] {
        shape = Elbow { setback, swing: Swing(eighths * quarter_turn / 2), reach }
        if not all.has(shape) and (setback == 0 or eighths != 0) { all.push(shape) }
      }
    }
  }

  all.sorted_by(shape => (price_of(shape) * 10.0).to_int_clamped())
}

// One end of a face. `lit` runs toward it, and `tips` has a pose for each setback that it may have.
type End { lit: List<Spot>, tips: List<Pose>, is_cut: Bool, glass: Glass }

// An end that can't be cleared keeps a plain elbow, so no stroke stops short for nothing.
pub fn elbows_for(face: Face, edit crowd: Crowd) -> (Elbow, Elbow) {
  var pose = copy face.start
  lit = pose.trace(face.run.bends)
  start = end_of(face, face.piece.start, lit.reversed(), setback => face.first_tip(setback))
  end = end_of(face, face.piece.end, lit, setback => face.last_tip(setback))

  // The end that chooses first may take the only way out that the other has.
  (first, last) = choose_in_turn(start, end, edit crowd)
  if first is not none and last is none {
    if choose_in_turn(end, start, edit crowd) is (some(closing), some(other)) {
      return (other, closing)
    }
  }

  (first else Elbow {}, last else Elbow {})
}

fn end_of(face: Face, tip: Tip, take lit: List<Spot>, tip_at: fn(Size) -> Pose) -> End {
  spare = if tip.is_cut { 0 } else { min(face.piece.leeway.setback, face.run.bends.size) }
  End { lit, tips: List.filled_by(spare + 1, tip_at), is_cut: tip.is_cut, glass: face.run.glass }
}

fn choose_in_turn(one: End, other: End, edit crowd: Crowd) -> (Elbow?, Elbow?) {
  first = one.clear_elbow([], other.tips.size - 1, edit crowd)
  taken = first else Elbow {}
  leg = one.tips.get(taken.setback).map(tip => leg_spots(tip, taken, one.glass)) else []
  (first, other.clear_elbow(leg.reversed(), taken.setback, edit crowd))
}

// The far end of the piece has this leg, and leaves out this many steps.
fn End.clear_elbow(self, far_leg: [Spot], far_setback: Size, edit crowd: Crowd) -> Elbow? {
  // No elbow helps if the stroke itself is blocked, so it has to stop before that.
  outermost = @lit[@lit.size - @tips.size..]
  clear_tips = crowd.clashes(Strand.through(outermost)).first() else @tips.size
  for shape in shapes {
    if shape.setback < @tips.size - clear_tips { continue }
    if @is_cut and shape != Elbow {} { break }
    tip = @tips.get(shape.setback) else continue
    leg = leg_spots(tip, shape, @glass)
    if (shape.swing != 0 or shape.reach != 0) and not leg.all(spot => whole_wall.has(spot.xy())) {
      continue
    }

    kept = @lit.size - shape.setback - 1
    outer = Strand(leg, @glass)
    if not crowd.lets_by(outer) { continue }
    whole = Strand(far_leg + @lit[far_setback + 1..kept] + leg, @glass)
    if crowd.ends_clear(whole, outer.spots.size + @tips.size - shape.setback - 1) { return shape }
  }

  none
}

// From a tip through its elbow, and on to the wall.
pub fn leg_spots(tip: Pose, shape: Elbow, glass: Glass) -> List<Spot> {
  var pose = tip
  elbow = pose.trace(diving_elbow(glass, shape).bends)
  elbow + [Vec3.of(pose.at.xy(), wall_depth(glass))]
}
