// Puts each group's pieces in an order and directions that keep their links short, and links them.
import ./backwork { foot_after, foot_before }
import ./carry { belongs, carriers, carry_the_same, is_as_drawn, pieces_in }
import ./glass { Glass }
import ./group { Group, distinct_groups }
import ./limits { Limits }
import ./mount { Mount }
import ./piece { Piece, Span, Stroke }
import ./tour { Stop, same_stops_cover, short_tour }
import ./tube { Tube, are_fewest, tubes_along }

part proofs/routing

// The tubes settle in a few rounds of routing. This only makes sure that it ends.
const most_rounds = 20

pub fn route_for(group: Group, pieces: [Piece], strokes: [Stroke], limits: Limits) -> List<Piece> {
  proved require every piece in pieces { is_as_drawn(piece, strokes, limits) }
  claim if succeeds {
    every piece in result { piece.group == group and piece.fits(limits) }
  }

  claim if succeeds {
    every piece in result { belongs(piece, strokes, limits) }
  }

  claim if succeeds {
    every index, stroke in strokes {
      every step in 0..stroke.steps() {
        carriers(result, index, step)
          == if stroke.group == group { carriers(pieces, index, step) } else { 0 }
      }
    }
  }

  first = routed(pieces.filter(piece => piece.group == group), limits.glass)
  var route = copy first
  for _ in 0..most_rounds {
    invariant every piece in route {
      piece.group == group and piece.fits(limits) and piece.run.is_flat()
    }

    invariant carry_the_same(route, first)
    invariant every piece in route {
      any given in pieces { piece.is_like(given) }
    }

    // Shorter links may allow a better division, whose tubes then have to be routed in their turn.
    next = routed_by_tube(tubes_along(laid_flat(route), group, limits), limits.glass)
    if next == route { break }

    route = next
  }

  route
}

// The link at a division is never made, so it should have no say in how either tube is routed.
fn routed_by_tube(tubes: [Tube], glass: Glass) -> List<Piece> {
  spec pieces = pieces_in(tubes)
  proved require every piece in pieces { piece.run.is_flat() }
  claim carry_the_same(result, pieces)
  claim every piece in result {
    any given in pieces { piece.is_like(given) }
  }

  var route = List<Piece>()
  for done, next in tubes {
    invariant carry_the_same(route, pieces_in(tubes[..done]))

    route.append(routed(next.pieces(), glass))
  }

  route
}

// The search only says how to turn and sort the pieces, so no slip in it could lose or repeat one.
fn routed(pieces: [Piece], glass: Glass) -> List<Piece> {
  proved require every piece in pieces { piece.run.is_flat() }
  claim carry_the_same(result, pieces)
  claim every piece in result {
    any given in pieces { piece.is_like(given) }
  }

  claim never panics

  var places = Map<Span, Size>(), backward = Set<Span>()
  tour = tour_of(pieces, glass)
  for place, stop in tour {
    invariant every passed in tour[..place] { places.has(pieces[passed.index].span) }

    places[pieces[stop.index].span] = place
    if stop.is_reversed { backward.add(pieces[stop.index].span) }
  }

  turned = pieces.map(piece => if backward.has(piece.span) { piece.reversed() } else { piece })
  turned.sorted_by(piece => places.get(piece.span) else panic("the tour left out a piece"))
}

// Each stop in the tour is a piece, and each piece has a stop.
fn tour_of(pieces: [Piece], glass: Glass) -> List<Stop> {
  claim every stop in result { stop.index < pieces.size }
  claim every index in 0..pieces.size {
    any stop in result { stop.index == index }
  }

  stops = stops_for(pieces, glass)
  tour = short_tour(stops, glass)
  proof same_stops_cover(tour, stops)
  tour
}

fn stops_for(pieces: [Piece], glass: Glass) -> List<Stop> {
  claim result.size == pieces.size and every i, stop in result { stop.index == i }

  List.filled_by(pieces.size, index => Stop {
    index,
    entry: foot_before(pieces[index].start.pose, glass),
    exit: foot_after(pieces[index].end.pose, glass),
  })
}

pub fn laid_flat(route: [Piece]) -> List<Mount> {
  claim identical(result.map(mount => mount.face.piece), route)
  claim every limits: Limits {
    if route.all(piece => piece.fits(limits)) { result.all(mount => mount.fits(limits)) }
  }

  route.map(piece => Mount.flat(piece))
}

pub spec fn are_divided_well(tubes: [Tube], limits: Limits) -> Bool {
  (every tube in tubes { tube.limits == limits }) and every group: Group {
    are_fewest(tubes.filter(tube => tube.group == group), limits)
  }
}

// Links the mounts of each group, in the order given.
pub fn tubes_of(mounts: [Mount], limits: Limits) -> List<Tube> {
  spec pieces = mounts.map(mount => mount.face.piece)
  proved require every mount in mounts { mount.fits(limits) }
  claim if succeeds { carry_the_same(pieces_in(result), pieces) }
  claim if succeeds {
    every piece in pieces_in(result) {
      any given in pieces { identical(piece, given) }
    }
  }

  claim if succeeds { are_divided_well(result, limits) }

  groups = distinct_groups(mounts.map(mount => mount.face.piece.group))
  var tubes = List<Tube>()
  for done, group in groups {
    invariant carry_just(tubes, pieces, groups[..done])
    invariant every tube in tubes { groups[..done].has(tube.group) }
    invariant are_divided_well(tubes, limits)

    made = tubes_along(mounts.filter(mount => mount.face.piece.group == group), group, limits)
    proof carry_another_group(tubes, made, mounts, groups, done)
    proof stay_divided_well(tubes, made, group, limits)
    tubes.append(made)
  }

  proof carry_every_group(tubes, pieces, groups)
  tubes
}
