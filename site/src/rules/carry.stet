// What it means for tubes to carry strokes. The claims on each stage of making a sign use these.
import ./limits { Limits }
import ./piece { Piece, Stroke }
import ./tube { Tube }

pub spec fn pieces_in(tubes: [Tube]) -> [Piece] {
  tubes.flat_map(tube => tube.mounts).map(mount => mount.face.piece)
}

// How many of the pieces carry this step of this stroke.
pub spec fn carriers(pieces: [Piece], stroke: Int, step: Int) -> Int {
  pieces.count(piece => piece.span.covers(stroke, step))
}

pub spec fn carry_the_same(pieces: [Piece], others: [Piece]) -> Bool {
  every stroke: Int {
    every step: Int {
      carriers(pieces, stroke, step) == carriers(others, stroke, step)
    }
  }
}

// Whether the piece is from one of the strokes, as that was drawn, and is short enough for a tube.
pub spec fn is_as_drawn(piece: Piece, strokes: [Stroke], limits: Limits) -> Bool {
  piece.span.stroke < strokes.size
    and piece.is_from(strokes[piece.span.stroke], limits)
    and piece.fits(limits)
}

// A tube may take such a piece in either direction.
pub spec fn belongs(piece: Piece, strokes: [Stroke], limits: Limits) -> Bool {
  any drawn: Piece { is_as_drawn(drawn, strokes, limits) and piece.is_like(drawn) }
}
