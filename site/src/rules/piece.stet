// A piece is what a tube carries of a stroke. That's the whole stroke, unless no tube could be that
// long. Then there's no hidden link to divide it at, so it's cut where it shows.
import ./backwork { elbow_length }
import ./color { Color }
import ./ease { Curve, step_length }
import ./limits { Limits }
import ./pose { Pose }
import ./run { Run }

// Each side of a cut leaves the face this many steps early, so that the two elbows don't touch.
const setback = 6

pub data Stroke { color: Color, curve: Curve }

pub fn Stroke.steps(self) -> Size { @curve.run.bends.size }

pub spec fn Stroke.fits(self, limits: Limits) -> Bool {
  @curve.run.length + 2 * elbow_length(limits.glass) <= limits.room()
}

// Some of the steps of the stroke that has this index.
pub data Span { stroke: Size, from: Size, to: Size }

pub spec fn Span.covers(self, stroke: Int, step: Int) -> Bool {
  @stroke == stroke and @from <= step < @to
}

pub data Tip { pose: Pose, is_cut: Bool }

pub data Piece { span: Span, color: Color, start: Tip, end: Tip, run: Run }

// This includes the elbow at each tip.
pub fn Piece.length(self) -> Int { @run.length + 2 * elbow_length(@run.glass) }

pub spec fn Piece.fits(self, limits: Limits) -> Bool {
  @run.glass == limits.glass and @run.length + 2 * elbow_length(limits.glass) <= limits.room()
}

// Whether it's the same glass as the other, in either direction.
pub spec fn Piece.is_like(self, other: Piece) -> Bool {
  @span == other.span
    and @color == other.color
    and @run.glass == other.run.glass
    and @run.length == other.run.length
}

pub fn Piece.reversed(self) -> Piece {
  claim result.is_like(self)

  start = Tip { ..@end, pose: @end.pose.turned_around() }
  end = Tip { ..@start, pose: @start.pose.turned_around() }
  Piece { ..self, start, end, run: @run.reversed() }
}

// Whether the piece is from this stroke, in its color, and is all of it if that would fit.
pub spec fn Piece.is_from(self, stroke: Stroke, limits: Limits) -> Bool {
  @color == stroke.color
    and @span.from < @span.to <= stroke.steps()
    and (not stroke.fits(limits)
      or (@span.from == 0
        and @span.to == stroke.steps()
        and @run.length == stroke.curve.run.length))
}

// Returns as few pieces as will fit, all of about the same length.
pub fn pieces_of(stroke: Stroke, index: Size, limits: Limits) -> List<Piece> {
  require stroke.curve.run.glass == limits.glass
  claim every piece in result {
    piece.span.stroke == index and piece.is_from(stroke, limits) and piece.fits(limits)
  }

  claim every step in 0..stroke.steps() {
    result.count(piece => piece.span.covers(index, step)) == 1
  }

  most = (limits.room() - 2 * elbow_length(limits.glass)) / step_length(limits.glass)
  var pieces = List<Piece>(), from = 0
  while from < stroke.steps() {
    invariant 0 <= from <= stroke.steps()
      and (from == 0 or from == stroke.steps() or not stroke.fits(limits))
    invariant every piece in pieces {
      piece.span.stroke == index and piece.is_from(stroke, limits) and piece.fits(limits)
    }

    invariant every step in 0..stroke.steps() {
      pieces.count(piece => piece.span.covers(index, step)) == if step < from { 1 } else { 0 }
    }

    to = from + even_share(stroke.steps() - from, most)
    pieces.push(piece_at(stroke, Span { stroke: index, from, to }))
    from = to
  }

  pieces
}

// The size of the largest share, if `total` is split evenly in as few shares as `most` allows.
fn even_share(total: Size, most: Size) -> Size {
  require total > 0, most > 0
  claim 0 < result <= min(total, most)
  claim if total <= most { result == total }

  total.ceil_div(total.ceil_div(most))
}

fn piece_at(stroke: Stroke, span: Span) -> Piece {
  claim result.span == span and result.color == stroke.color
  claim result.run.glass == stroke.curve.run.glass
  claim result.run.length <= (span.to - span.from) * step_length(result.run.glass)
  claim if span.from == 0 and span.to == stroke.steps() {
    result.run.length == stroke.curve.run.length
  }

  (starts_at_cut, ends_at_cut) = (span.from > 0, span.to < stroke.steps())
  from = if starts_at_cut { span.from + setback } else { span.from }
  to = if ends_at_cut { span.to - setback } else { span.to }
  run = stroke.curve.run.part(from, to)
  pose = stroke.curve.start.after(stroke.curve.run.bends[..from])
  start = Tip { pose, is_cut: starts_at_cut }
  end = Tip { pose: pose.after(run.bends), is_cut: ends_at_cut }
  Piece { span, color: stroke.color, start, end, run }
}
