// What a press with Move or Erase takes hold of. Both go by grips, so what has none is bare wall.
import ../rules/line { distance_to, respaced }
import ../rules/pose { Point }
import ./drawing { Drawing, PenLine }

// How near the pointer has to come to a stroke to pick or erase it, in millimeters.
pub const reach = 24.0

// Where a line can be taken hold of, and the index of its shape.
pub data Grip { along: List<Point>, pen_line: PenLine, shape: Size } where not along.is_empty()

// All of each of the pen's lines.
pub fn grips_of(drawing: Drawing) -> List<Grip> {
  var grips = List<Grip>()
  pen_lines = drawing.pen_lines()
  for index, shape in drawing.shapes {
    for line in shape.lines {
      grips.push(Grip { along: line, pen_line: pen_lines[grips.size], shape: index })
    }
  }

  grips
}

// The shape of the nearest grip that's within reach. A later one wins a tie, as it's on top.
pub fn shape_at(grips: [Grip], point: Point) -> Size? {
  var found: Size? = none, nearest = reach
  for grip in grips {
    distance = distance_to(grip.along, point)
    if distance <= nearest { (found, nearest) = (grip.shape, distance) }
  }

  found
}

// The strokes that an eraser would touch on its way between two points.
pub fn lines_between(grips: [Grip], from: Point, to: Point) -> List<PenLine> {
  path = respaced([from, to], reach / 2.0)
  var pen_lines = List<PenLine>()
  for grip in grips {
    is_touched = path.any(point => distance_to(grip.along, point) <= reach)
    if is_touched and not pen_lines.has(grip.pen_line) { pen_lines.push(grip.pen_line) }
  }

  pen_lines
}
