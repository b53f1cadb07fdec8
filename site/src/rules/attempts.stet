// Makes up to three attempts to set a flat sign's glass apart, measures each, and keeps the best.
import ./apart { Aim, set_apart }
import ./carry { carry_the_same, pieces_in }
import ./clash { clashes_in }
import ./cover { count_covers }
import ./limits { Limits }
import ./rings { rings_around }
import ./routing { are_divided_well, tubes_of }
import ./tube { Tube }

// Starting afresh seldom clears more pieces than this within its effort, so it would only be slow.
const most_to_redo = 40

// Clashes are cleared first, with no thought for what covers what. If lit glass is then covered,
// the sign is mended. Two pieces may each need the other's place, so one that's clear and still
// covered is also tried afresh.
pub fn best_attempt(flat: [Tube], limits: Limits) -> List<Tube> {
  proved require every tube in flat { tube.limits == limits }
  claim if succeeds { is_made_from(result, flat, limits) }

  // Clearing a clash comes first, and the sign only changes again if it then has fewer covers.
  claim if succeeds and rebuilt(flat, limits, :clear) returns first {
    clashes_in(result).size <= clashes_in(first).size
      and rings_around(clashes_in(result)).size <= rings_around(clashes_in(first)).size
      and (identical(result, first) or count_covers(result) < count_covers(first))
  }

  var best = Outcome(rebuilt(flat, limits, :clear))
  if best.covers > 0 { best.give_way_to(rebuilt(best.tubes, limits, :mend)) }
  may_redo = best.clashes == 0 and flat.flat_map(tube => tube.pieces()).size <= most_to_redo
  if best.covers > 0 and may_redo { best.give_way_to(rebuilt(flat, limits, :redo)) }
  best.tubes
}

type Outcome { tubes: List<Tube>, clashes: Size, rings: Size, covers: Size }

fn Outcome.new(take tubes: List<Tube>) -> Outcome {
  clashes = clashes_in(tubes)
  Outcome {
    clashes: clashes.size,
    rings: rings_around(clashes).size,
    covers: count_covers(tubes),
    tubes,
  }
}

fn Outcome.give_way_to(edit self, take tubes: List<Tube>) {
  other = Outcome(tubes)
  if other.covers < @covers and other.clashes <= @clashes and other.rings <= @rings { self = other }
}

// Whether the tubes have the same pieces as the others, and are divided well.
spec fn is_made_from(tubes: [Tube], others: [Tube], limits: Limits) -> Bool {
  are_divided_well(tubes, limits)
    and carry_the_same(pieces_in(tubes), pieces_in(others))
    and every piece in pieces_in(tubes) {
      any given in pieces_in(others) { identical(piece, given) }
    }
}

fn rebuilt(tubes: [Tube], limits: Limits, aim: Aim) -> List<Tube> {
  proved require every tube in tubes { tube.limits == limits }
  claim if succeeds { is_made_from(result, tubes, limits) }

  tubes_of(set_apart(tubes, limits, aim), limits)
}
