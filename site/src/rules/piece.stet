// A piece is what a tube carries of a stroke. That's the whole stroke, unless no tube could be that
// long. Then there's no hidden link to divide it at, so it's cut where it shows.
import ./backwork { Elbow, elbow_length, electrode_length }
import ./ease { Curve, Leeway, step_length }
import ./group { Group }
import ./limits { Limits }
import ./pose { Pose }
import ./run { Run }

// Each side of a cut leaves the face this many steps early, so that the two elbows don't touch.
const cut_margin = 6

pub data Stroke { group: Group, curve: Curve }

pub fn Stroke.steps(self) -> Size { @curve.run.bends.size }

// Whether it could be a tube by itself, with an elbow and an electrode at each end.
pub spec fn Stroke.fits(self, limits: Limits) -> Bool {
  ends = 2 * (elbow_length(limits.glass) + electrode_length(limits.glass))
  @curve.run.length + ends <= limits.length * 1000
}

// Whether this many tubes have room for all the steps that the cuts between them would leave.
spec fn Stroke.fits_in(self, tubes: Int, limits: Limits) -> Bool {
  ends = 2 * (elbow_length(limits.glass) + electrode_length(limits.glass))
  steps_per_tube = (limits.length * 1000 - ends) / step_length(limits.glass)
  @steps() - (tubes - 1) * 2 * cut_margin <= tubes * steps_per_tube
}

// Some of the steps of the stroke that has this index.
pub data Span { stroke: Size, from: Size, to: Size }

pub spec fn Span.covers(self, stroke: Int, step: Int) -> Bool {
  @stroke == stroke and @from <= step < @to
}

pub data Tip { pose: Pose, is_cut: Bool }

pub data Piece { span: Span, group: Group, start: Tip, end: Tip, run: Run, leeway: Leeway }

// Whether it's less than its whole stroke.
pub fn Piece.is_cut(self) -> Bool { @start.is_cut or @end.is_cut }

// The elbow at a cut is lit, so it has to keep to the stroke's line.
pub fn Piece.allows(self, tip: Tip, shape: Elbow) -> Bool {
  if tip.is_cut { shape == Elbow {} } else { shape.setback <= @leeway.setback }
}

pub spec fn Piece.fits(self, limits: Limits) -> Bool {
  @run.glass == limits.glass and @run.length + 2 * elbow_length(limits.glass) <= limits.room()
}

// Whether it's the same glass as the other, in the same place, but made from its other end.
pub spec fn Piece.is_reverse_of(self, other: Piece) -> Bool {
  @span == other.span
    and @group == other.group
    and @leeway == other.leeway
    and @start.is_cut == other.end.is_cut
    and @end.is_cut == other.start.is_cut
    and @start.pose.is_opposite(other.end.pose)
    and @end.pose.is_opposite(other.start.pose)
    and @run.is_reverse_of(other.run)
}

pub spec fn Piece.is_like(self, other: Piece) -> Bool {
  identical(self, other) or @is_reverse_of(other)
}

pub fn Piece.reversed(self) -> Piece {
  proved require @run.is_flat()
  claim result.is_reverse_of(self)

  start = Tip { ..@end, pose: @end.pose.turned_around() }
  end = Tip { ..@start, pose: @start.pose.turned_around() }
  Piece { ..self, start, end, run: @run.reversed() }
}

// Whether the piece is the stroke's own glass for its span, bend for bend, in the stroke's group,
// and in its place on the wall. All that it leaves out is the margin at each cut.
pub spec fn Piece.lies_along(self, stroke: Stroke) -> Bool {
  bends = stroke.curve.run.bends
  from = if @start.is_cut { @span.from + cut_margin } else { @span.from }
  to = if @end.is_cut { @span.to - cut_margin } else { @span.to }
  @group == stroke.group
    and @leeway == stroke.curve.leeway
    and @start.is_cut == (@span.from > 0)
    and @end.is_cut == (@span.to < bends.size)
    and from < to
    and @span.to <= bends.size
    and @run.bends == bends[from..to]
    and identical(@start.pose, stroke.curve.start.after(bends[..from]))
    and identical(@end.pose, @start.pose.after(@run.bends))
}

// Whether the piece lies along this stroke, and is all of it if that would fit.
pub spec fn Piece.is_from(self, stroke: Stroke, limits: Limits) -> Bool {
  @lies_along(stroke) and if stroke.fits(limits) { not @start.is_cut and not @end.is_cut }
}

// Returns as few pieces as will fit, all of about the same length.
pub fn pieces_of(stroke: Stroke, index: Size, limits: Limits) -> List<Piece> {
  require stroke.curve.run.glass == limits.glass
  claim every piece in result {
    piece.span.stroke == index and piece.is_from(stroke, limits) and piece.fits(limits)
  }

  claim every step in 0..stroke.steps() {
    result.count(piece => piece.span.covers(index, step)) == 1
  }

  // Every cut shows, so there's never one more than there has to be.
  claim every fewer in 1..result.size { not stroke.fits_in(fewer, limits) }

  most = (limits.room() - 2 * elbow_length(limits.glass)) / step_length(limits.glass)
  shares = shares_of(stroke.steps(), most)
  var pieces = List<Piece>(), from = 0
  for done, share in shares {
    invariant from
      == if done == 0 {
        0
      } else if done == shares.size {
        stroke.steps()
      } else {
        stroke.steps() - shares[done..].sum() - (2 * (shares.size - done) - 1) * cut_margin
      }

    invariant done == 0 or from > 0
    invariant pieces.size == done
    invariant every piece in pieces {
      piece.span.stroke == index and piece.is_from(stroke, limits) and piece.fits(limits)
    }

    invariant every step in 0..stroke.steps() {
      pieces.count(piece => piece.span.covers(index, step)) == if step < from { 1 } else { 0 }
    }

    to = from + margin_if(done > 0) + share + margin_if(done < shares.size - 1)
    next = piece_at(stroke, Span { stroke: index, from, to })

    // Without this step, the proof that the piece fits takes a long search.
    prove next.run.length == share * step_length(limits.glass) and next.fits(limits)
    pieces.push(next)
    from = to
  }

  pieces
}

fn margin_if(is_cut: Bool) -> Size {
  if is_cut { cut_margin } else { 0 }
}

// How many of a stroke's steps each piece keeps, if a tube has room for `most`.
fn shares_of(steps: Size, most: Size) -> List<Size> {
  require steps > 0, most > 4 * cut_margin
  claim result.size > 0 and result.sum() == steps - (result.size - 1) * 2 * cut_margin
  claim every share in result { 0 < share <= most }
  claim every fewer in 1..result.size { steps - (fewer - 1) * 2 * cut_margin > fewer * most }
  claim if steps <= most { result.size == 1 }

  // There's one cut fewer than there are pieces, and each leaves out two margins.
  count = (steps + 2 * cut_margin).ceil_div(most + 2 * cut_margin)
  var shares = List<Size>(), left = steps - (count - 1) * 2 * cut_margin
  for done in 0..count {
    invariant count - done <= left <= (count - done) * most
    invariant shares.size == done and shares.sum() + left == steps - (count - 1) * 2 * cut_margin

    share = left.ceil_div(count - done)
    shares.push(share)
    left -= share
  }

  shares
}

fn piece_at(stroke: Stroke, span: Span) -> Piece {
  spec kept = span.to - span.from - margin_if(span.from > 0) - margin_if(span.to < stroke.steps())
  proved require span.to <= stroke.steps() and kept > 0
  claim result.span == span and result.lies_along(stroke)
  claim result.run.glass == stroke.curve.run.glass
  claim result.run.length == kept * step_length(result.run.glass)

  (starts_at_cut, ends_at_cut) = (span.from > 0, span.to < stroke.steps())
  (from, to) = (span.from + margin_if(starts_at_cut), span.to - margin_if(ends_at_cut))
  run = stroke.curve.run.part(from, to)
  pose = stroke.curve.start.after(stroke.curve.run.bends[..from])
  start = Tip { pose, is_cut: starts_at_cut }
  end = Tip { pose: pose.after(run.bends), is_cut: ends_at_cut }
  Piece { span, group: stroke.group, start, end, run, leeway: stroke.curve.leeway }
}
