// Makes a whole sign from its strokes. The brief's rules about strokes are claimed here, and those
// about a single tube are in tube.stet.
import ./attempts { best_attempt }
import ./backwork { LostLink }
import ./carry { belongs, carriers, is_as_drawn, pieces_in }
import ./clash { clashes_in }
import ./group { Group, distinct_groups }
import ./limits { Limits }
import ./piece { Piece, Stroke, pieces_of }
import ./routing { are_divided_well, laid_flat, route_for, tubes_of }
import ./run { too_much_glass }
import ./tube { Tube, are_fewest }

// Whether each tube has only strokes of its own group.
spec fn keep_groups_apart(tubes: [Tube], strokes: [Stroke]) -> Bool {
  every tube in tubes {
    every mount in tube.mounts {
      strokes.get(mount.face.piece.span.stroke) is some(stroke) and stroke.group == tube.group
    }
  }
}

proof fn belonging_keeps_groups_apart(tubes: [Tube], strokes: [Stroke], limits: Limits) {
  require every piece in pieces_in(tubes) { belongs(piece, strokes, limits) }
  claim keep_groups_apart(tubes, strokes)

  prove every mount in tubes.flat_map(tube => tube.mounts) {
    belongs(mount.face.piece, strokes, limits)
  }

  prove every tube in tubes {
    every mount in tube.mounts { belongs(mount.face.piece, strokes, limits) }
  }
}

pub fn make_tubes(strokes: [Stroke], limits: Limits) -> List<Tube> fails LostLink {
  require every stroke in strokes { stroke.curve.run.glass == limits.glass }

  // Every step of every stroke is in exactly one piece of one tube.
  claim if succeeds {
    every index, stroke in strokes {
      every step in 0..stroke.steps() { carriers(pieces_in(result), index, step) == 1 }
    }
  }

  // The tubes hold nothing else, no stroke changes its color, shape or place, and one that fits in
  // a tube isn't cut.
  claim if succeeds {
    every piece in pieces_in(result) { belongs(piece, strokes, limits) }
  }

  claim if succeeds {
    every tube in result { tube.limits == limits }
  }

  // Strokes only share a tube if they have the same color, and the same owner or none.
  claim if succeeds { keep_groups_apart(result, strokes) }

  // A tube is only divided if it has to be: no other choice of links would make fewer of its group.
  claim if succeeds {
    every group: Group {
      are_fewest(result.filter(tube => tube.group == group), limits)
    }
  }

  // A sign that has no clash when it lies flat is left as it is.
  claim if flat_tubes(strokes, limits) returns plain and clashes_in(plain).is_empty() {
    succeeds and identical(result, plain)
  }

  claim terminates
  claim never panics except [too_much_glass]

  flat = flat_tubes(strokes, limits)
  tubes = if clashes_in(flat).is_empty() { flat } else { best_attempt(flat, limits) }
  proof belonging_keeps_groups_apart(tubes, strokes, limits)
  tubes
}

// The sign as it would be if glass could pass through glass.
pub fn flat_tubes(strokes: [Stroke], limits: Limits) -> List<Tube> fails LostLink {
  require every stroke in strokes { stroke.curve.run.glass == limits.glass }

  claim if succeeds {
    every index, stroke in strokes {
      every step in 0..stroke.steps() { carriers(pieces_in(result), index, step) == 1 }
    }
  }

  claim if succeeds {
    every piece in pieces_in(result) { belongs(piece, strokes, limits) }
  }

  claim if succeeds { are_divided_well(result, limits) }

  pieces = all_pieces(strokes, limits)
  groups = distinct_groups(strokes.map(stroke => stroke.group))
  var route = List<Piece>()
  for done, group in groups {
    invariant every index, stroke in strokes {
      every step in 0..stroke.steps() {
        carriers(route, index, step) == if groups[..done].has(stroke.group) { 1 } else { 0 }
      }
    }

    invariant every piece in route { piece.fits(limits) and belongs(piece, strokes, limits) }

    route.append(route_for(group, pieces, strokes, limits))
  }

  tubes_of(laid_flat(route), limits)
}

pub fn all_pieces(strokes: [Stroke], limits: Limits) -> List<Piece> {
  proved require every stroke in strokes { stroke.curve.run.glass == limits.glass }
  claim every piece in result { is_as_drawn(piece, strokes, limits) }
  claim every index, stroke in strokes {
    every step in 0..stroke.steps() { carriers(result, index, step) == 1 }
  }

  var pieces = List<Piece>()
  for done, next in strokes {
    invariant every index, stroke in strokes {
      every step in 0..stroke.steps() {
        carriers(pieces, index, step) == if index < done { 1 } else { 0 }
      }
    }

    pieces.append(pieces_of(next, done, limits))
  }

  pieces
}
