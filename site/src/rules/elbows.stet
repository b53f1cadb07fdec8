// Chooses the plainest elbows that keep a piece's two ends clear. Each is checked along with an
// electrode behind it, so that a tube can then be divided at any link.
import math { pi }
import vectors { Vec3 }
import ../drawing/wall { whole_wall }
import ./backwork { Elbow, Swing, diving_elbow, wall_depth }
import ./crowd { Crowd }
import ./ease { most_setback }
import ./face { Face }
import ./glass { Glass }
import ./piece { Piece, Tip }
import ./pose { Pose, Spot }
import ./run { millimeters, quarter_turn, radians }
import ./strand { Strand }

// How much a shape is disliked. The other prices in the search are in the same units.
pub fn price_of(shape: Elbow) -> F64 {
  turn = if shape.swing == 0 { 0.0 } else { 3.0 + 8.0 * radians(shape.swing).abs() / pi }
  F64(shape.setback) + turn + millimeters(shape.reach) / 4.0
}

const shapes = all_shapes()

fn all_shapes() -> List<Elbow> {
  var all = List.filled_by(most_setback + 1, setback => Elbow { setback })
  for setback in [0, most_setback / 2, most_setback] {
    for eighths in [0, 1, -1, 2, -2, 3, -3] {
      for reach in [0, 20_000, 45_000] {
        shape = Elbow { setback, swing: Swing(eighths * quarter_turn / 2), reach }
        if not all.has(shape) and (setback == 0 or eighths != 0) { all.push(shape) }
      }
    }
  }

  all.sorted_by(shape => (price_of(shape) * 10.0).to_int_clamped())
}

// One end of a face. `tips` has a pose for each setback that it may have, and `body` is the glass
// that neither end can leave out, which runs toward this one.
type End { tips: List<Pose>, body: List<Spot>, is_cut: Bool, glass: Glass }
  claim not @tips.is_empty()

// An end that can't be cleared keeps a plain elbow, so no stroke stops short for nothing.
pub fn elbows_for(face: Face, edit crowd: Crowd) -> (Elbow, Elbow) {
  (piece, glass, steps) = (face.piece, face.run.glass, face.run.bends.size)
  spare = min(piece.leeway.setback, steps / 3)
  head = if piece.start.is_cut { 0 } else { spare }
  tail = if piece.end.is_cut { 0 } else { spare }
  var pose = face.first_tip(head).turned_around()
  body = pose.trace(face.run.bends[head..steps - tail])

  var starts = List<Pose>(), ends = List<Pose>()
  for setback in 0..head + 1 { starts.push(face.first_tip(setback)) }
  for setback in 0..tail + 1 { ends.push(face.last_tip(setback)) }
  start = End { tips: starts, body: body.reversed(), is_cut: piece.start.is_cut, glass }
  end = End { tips: ends, body, is_cut: piece.end.is_cut, glass }

  // The end that chooses first may take the only way out that the other has.
  (first, last) = choose_in_turn(start, end, edit crowd)
  if first is not none and last is none {
    if choose_in_turn(end, start, edit crowd) is (some(closing), some(opening)) {
      return (opening, closing)
    }
  }

  (first else Elbow {}, last else Elbow {})
}

fn choose_in_turn(one: End, other: End, edit crowd: Crowd) -> (Elbow?, Elbow?) {
  first = one.clear_elbow([], edit crowd)
  taken = one.beyond_body(first else Elbow {})
  (first, other.clear_elbow(taken.reversed(), edit crowd))
}

// `far_end` is the glass that leads to the body from its other end. An elbow that covers lit glass
// is only taken if no other is clear.
fn End.clear_elbow(self, far_end: [Spot], edit crowd: Crowd) -> Elbow? {
  claim if result is some(shape) { shape.setback < @tips.size }

  // No elbow helps where the stroke itself is blocked, so it has to stop before that.
  blocked = crowd.clashes(Strand.through(@tips.map(tip => tip.at))).last() else -1
  var covering: Elbow? = none
  for shape in shapes {
    if @is_cut and shape != Elbow {} { break }
    if shape.setback <= blocked or shape.setback >= @tips.size { continue }
    spots = @beyond_body(shape)
    is_straight = shape.swing == 0 and shape.reach == 0
    if not is_straight and not spots.all(spot => whole_wall.has(spot.xy())) { continue }
    outer = Strand(spots, @glass)
    if not crowd.lets_by(outer) { continue }
    covers = @covers(shape, edit crowd)
    if covers and covering is not none { continue }
    if crowd.ends_clear(Strand(far_end + @body[..] + spots, @glass), outer.spots.size) {
      if not covers { return shape }
      covering = shape
    }
  }

  covering
}

fn End.covers(self, shape: Elbow, edit crowd: Crowd) -> Bool {
  require shape.setback < @tips.size

  crowd.minds_covers
    and not @is_cut
    and crowd.has_light_behind(
      Strand(leg_spots(@tips[shape.setback], shape, @glass), @glass),
      @body,
    )
}

// The rest of the lit glass, and then the leg.
fn End.beyond_body(self, shape: Elbow) -> List<Spot> {
  require shape.setback < @tips.size
  claim not result.is_empty()

  lit = @tips[shape.setback + 1..].reversed().map(tip => tip.at)
  (lit + leg_spots(@tips[shape.setback], shape, @glass))[1..]
}

// From a tip through its elbow, and on to the wall.
pub fn leg_spots(tip: Pose, shape: Elbow, glass: Glass) -> List<Spot> {
  claim result.size >= 2

  var pose = tip
  elbow = pose.trace(diving_elbow(glass, shape).bends)
  elbow + [Vec3.of(pose.at.xy(), wall_depth(glass))]
}
