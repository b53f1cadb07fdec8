// What a press with Move or Erase takes hold of. Both go by grips, so what has none is bare wall.
import ../rules/line { distance_to, respaced }
import ../rules/pose { Point }
import ../rules/tube { Tube }
import ./bent { Bent }
import ./drawing { Drawing, PenLine }

// How near the pointer has to come to a stroke to pick or erase it, in millimeters.
pub const reach = 24.0

// Where a line can be taken hold of.
pub data Grip { along: List<Point>, pen_line: PenLine } where not along.is_empty()

// All of each of the pen's lines.
pub fn grips_of(drawing: Drawing) -> List<Grip> {
  drawing.pen_lines().map(pen_line => Grip { along: pen_line.line, pen_line })
}

// Just what one tube shows, in the order that it was drawn. A stroke that's cut may have pieces in
// other tubes, so it's held by its glass.
pub fn grips_on(tube: Tube, bent: Bent) -> List<Grip> {
  tube.mounts
    .map(mount => {
      (piece, pen_line) = (mount.face.piece, bent.source_of(mount.face.piece))
      if not piece.is_cut() { return Grip { along: pen_line.line, pen_line } }
      Grip { along: mount.lit_spots().map(spot => spot.xy()), pen_line }
    })
    .sorted_by(grip => grip.pen_line.index)
}

// The shape of the nearest grip that's within reach. A later one wins a tie, as it's on top.
pub fn shape_at(grips: [Grip], point: Point) -> Size? {
  var found: Size? = none, nearest = reach
  for grip in grips {
    distance = distance_to(grip.along, point)
    if distance <= nearest { (found, nearest) = (grip.pen_line.shape, distance) }
  }

  found
}

// The lines that an eraser would touch on its way between two points.
pub fn lines_between(grips: [Grip], from: Point, to: Point) -> List<PenLine> {
  path = respaced([from, to], reach / 2.0)
  var pen_lines = List<PenLine>()
  for grip in grips {
    is_touched = path.any(point => distance_to(grip.along, point) <= reach)
    if is_touched and not pen_lines.has(grip.pen_line) { pen_lines.push(grip.pen_line) }
  }

  pen_lines
}
