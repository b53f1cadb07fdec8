// Which of the pen's lines became which glass. A piece of glass only has the index of its stroke,
// and a line that can't be bent has no stroke, so that isn't the line's index.
import ../rules/piece { Piece, Stroke }
import ../rules/tube { Tube }
import ./drawing { PenLine }
import ./shape { Line }

// `sources` has the line that each of the strokes was bent from.
pub type Bent {
  pub readonly strokes: List<Stroke> = [],
  sources: List<PenLine> = [],
  pub readonly unbent: List<Line> = [],
}
  claim @sources.size == @strokes.size

// `eased` has the stroke of each of the lines, if there is one.
pub fn Bent.new(pen_lines: [PenLine], take eased: List<Stroke?>) -> Bent {
  require eased.size == pen_lines.size

  var bent = Bent {}
  for i, found in take eased {
    if take found is some(stroke) {
      bent.strokes.push(stroke)
      bent.sources.push(pen_lines[i])
    } else {
      bent.unbent.push(pen_lines[i].line)
    }
  }

  bent
}

// Here and below, the glass has to have been made from these strokes.
pub fn Bent.source_of(self, piece: Piece) -> read PenLine { @sources[piece.span.stroke] }

// Each line that the tube has any of, in the order that they were drawn.
pub fn Bent.lines_in(self, tube: Tube) -> List<Line> {
  strokes = Set.of(tube.mounts.map(mount => mount.face.piece.span.stroke).sorted())
  var lines = List<Line>()
  for stroke in strokes { lines.push(@sources[stroke].line) }
  lines
}
