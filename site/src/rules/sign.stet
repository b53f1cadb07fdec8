// Makes a whole sign from its strokes. The brief's rules about strokes are claimed here, and those
// about a single tube are in tube.stet.
import ./apart { Aim, set_apart }
import ./backwork { LostLink, foot_after, foot_before }
import ./clash { clashes_in }
import ./cover { count_covers }
import ./glass { Glass }
import ./group { Group, distinct_groups }
import ./limits { Limits }
import ./mount { Mount }
import ./piece { Piece, Span, Stroke, pieces_of }
import ./rings { rings_around }
import ./run { too_much_glass }
import ./tour { Stop, same_stops_cover, short_tour }
import ./tube { Tube, are_fewest, tubes_along }

// The tubes settle in a few rounds of routing. This only makes sure that it ends.
const most_rounds = 20

// Starting afresh seldom clears more pieces than this within its effort, so it would only be slow.
const most_to_redo = 40

pub spec fn pieces_in(tubes: [Tube]) -> [Piece] {
  tubes.flat_map(tube => tube.mounts).map(mount => mount.face.piece)
}

// How many of the pieces carry this step of this stroke.
pub spec fn carriers(pieces: [Piece], stroke: Int, step: Int) -> Int {
  pieces.count(piece => piece.span.covers(stroke, step))
}

spec fn carry_the_same(pieces: [Piece], others: [Piece]) -> Bool {
  every stroke: Int {
    every step: Int {
      carriers(pieces, stroke, step) == carriers(others, stroke, step)
    }
  }
}

// Whether the piece is from one of the strokes, as that was drawn, and is short enough for a tube.
pub spec fn is_as_drawn(piece: Piece, strokes: [Stroke], limits: Limits) -> Bool {
  piece.span.stroke < strokes.size
    and piece.is_from(strokes[piece.span.stroke], limits)
    and piece.fits(limits)
}

// A tube may take such a piece in either direction.
pub spec fn belongs(piece: Piece, strokes: [Stroke], limits: Limits) -> Bool {
  any drawn: Piece { is_as_drawn(drawn, strokes, limits) and piece.is_like(drawn) }
}

// Whether each tube has only strokes whose owner is the tube's.
spec fn keep_owners_apart(tubes: [Tube], strokes: [Stroke]) -> Bool {
  every tube in tubes {
    every mount in tube.mounts {
      strokes.get(mount.face.piece.span.stroke) is some(stroke) and stroke.owner == tube.owner
    }
  }
}

proof fn belonging_keeps_owners_apart(tubes: [Tube], strokes: [Stroke], limits: Limits) {
  require every piece in pieces_in(tubes) { belongs(piece, strokes, limits) }
  claim keep_owners_apart(tubes, strokes)

  prove every mount in tubes.flat_map(tube => tube.mounts) {
    belongs(mount.face.piece, strokes, limits)
  }

  prove every tube in tubes {
    every mount in tube.mounts { belongs(mount.face.piece, strokes, limits) }
  }
}

pub fn make_tubes(strokes: [Stroke], limits: Limits) -> List<Tube> fails LostLink {
  require every stroke in strokes { stroke.curve.run.glass == limits.glass }

  // Every step of every stroke is in exactly one piece of one tube.
  claim if succeeds {
    every index, stroke in strokes {
      every step in 0..stroke.steps() { carriers(pieces_in(result), index, step) == 1 }
    }
  }

  // The tubes hold nothing else, no stroke changes its color, shape or place, and one that fits in
  // a tube isn't cut.
  claim if succeeds {
    every piece in pieces_in(result) { belongs(piece, strokes, limits) }
  }

  claim if succeeds {
    every tube in result { tube.limits == limits }
  }

  // A stroke that has an owner never shares a tube with a stroke that has another, or none.
  claim if succeeds { keep_owners_apart(result, strokes) }

  // A tube is only divided if it has to be: no other choice of links would make fewer of its group.
  claim if succeeds {
    every group: Group {
      are_fewest(result.filter(tube => tube.group() == group), limits)
    }
  }

  // A sign that has no clash when it lies flat is left as it is.
  claim if flat_tubes(strokes, limits) returns plain and clashes_in(plain).is_empty() {
    succeeds and identical(result, plain)
  }

  claim terminates
  claim never panics except [too_much_glass]

  flat = flat_tubes(strokes, limits)
  tubes = if clashes_in(flat).is_empty() { flat } else { cleared(flat, limits) }
  proof belonging_keeps_owners_apart(tubes, strokes, limits)
  tubes
}

// Clashes are cleared first, with no thought for what covers what. If lit glass is then covered,
// the sign is mended. Two pieces may each need the other's place, so one that's clear and still
// covered is also tried afresh.
fn cleared(flat: [Tube], limits: Limits) -> List<Tube> {
  proved require every tube in flat { tube.limits == limits }
  claim if succeeds { is_made_from(result, flat, limits) }

  // Clearing a clash comes first, and the sign only changes again if it then has fewer covers.
  claim if succeeds and rebuilt(flat, limits, :clear) returns first {
    clashes_in(result).size <= clashes_in(first).size
      and rings_around(clashes_in(result)).size <= rings_around(clashes_in(first)).size
      and (identical(result, first) or count_covers(result) < count_covers(first))
  }

  var best = Outcome(rebuilt(flat, limits, :clear))
  if best.covers > 0 { best.give_way_to(rebuilt(best.tubes, limits, :mend)) }
  may_redo = best.clashes == 0 and flat.flat_map(tube => tube.pieces()).size <= most_to_redo
  if best.covers > 0 and may_redo { best.give_way_to(rebuilt(flat, limits, :redo)) }
  best.tubes
}

type Outcome { tubes: List<Tube>, clashes: Size, rings: Size, covers: Size }

fn Outcome.new(take tubes: List<Tube>) -> Outcome {
  clashes = clashes_in(tubes)
  Outcome {
    clashes: clashes.size,
    rings: rings_around(clashes).size,
    covers: count_covers(tubes),
    tubes,
  }
}

fn Outcome.give_way_to(edit self, take tubes: List<Tube>) {
  other = Outcome(tubes)
  if other.covers < @covers and other.clashes <= @clashes and other.rings <= @rings { self = other }
}

// Whether the tubes have the same pieces as the others, and are divided well.
spec fn is_made_from(tubes: [Tube], others: [Tube], limits: Limits) -> Bool {
  are_divided_well(tubes, limits)
    and carry_the_same(pieces_in(tubes), pieces_in(others))
    and every piece in pieces_in(tubes) {
      any given in pieces_in(others) { identical(piece, given) }
    }
}

fn rebuilt(tubes: [Tube], limits: Limits, aim: Aim) -> List<Tube> {
  proved require every tube in tubes { tube.limits == limits }
  claim if succeeds { is_made_from(result, tubes, limits) }

  tubes_of(set_apart(tubes, limits, aim), limits)
}

// The sign as it would be if glass could pass through glass.
pub fn flat_tubes(strokes: [Stroke], limits: Limits) -> List<Tube> fails LostLink {
  require every stroke in strokes { stroke.curve.run.glass == limits.glass }

  claim if succeeds {
    every index, stroke in strokes {
      every step in 0..stroke.steps() { carriers(pieces_in(result), index, step) == 1 }
    }
  }

  claim if succeeds {
    every piece in pieces_in(result) { belongs(piece, strokes, limits) }
  }

  claim if succeeds { are_divided_well(result, limits) }

  pieces = all_pieces(strokes, limits)
  groups = distinct_groups(strokes.map(stroke => stroke.group()))
  var route = List<Piece>()
  for done, group in groups {
    invariant every index, stroke in strokes {
      every step in 0..stroke.steps() {
        carriers(route, index, step) == if groups[..done].has(stroke.group()) { 1 } else { 0 }
      }
    }

    invariant every piece in route { piece.fits(limits) and belongs(piece, strokes, limits) }

    route.append(route_for(group, pieces, strokes, limits))
  }

  tubes_of(laid_flat(route), limits)
}

spec fn are_divided_well(tubes: [Tube], limits: Limits) -> Bool {
  (every tube in tubes { tube.limits == limits }) and every group: Group {
    are_fewest(tubes.filter(tube => tube.group() == group), limits)
  }
}

// Links the mounts of each group, in the order given.
fn tubes_of(mounts: [Mount], limits: Limits) -> List<Tube> {
  spec pieces = mounts.map(mount => mount.face.piece)
  proved require every mount in mounts { mount.fits(limits) }
  claim if succeeds { carry_the_same(pieces_in(result), pieces) }
  claim if succeeds {
    every piece in pieces_in(result) {
      any given in pieces { identical(piece, given) }
    }
  }

  claim if succeeds { are_divided_well(result, limits) }

  groups = distinct_groups(mounts.map(mount => mount.face.piece.group()))
  var tubes = List<Tube>()
  for done, group in groups {
    invariant carry_the_same(
      pieces_in(tubes),
      pieces.filter(piece => groups[..done].has(piece.group())),
    )
    invariant every tube in tubes { groups[..done].has(tube.group()) }

    made = tubes_along(mounts.filter(mount => mount.face.piece.group() == group), group, limits)

    // The new tubes are all there are of their group, and the other groups keep theirs.
    prove every other: Group {
      identical(
        (tubes + made).filter(tube => tube.group() == other),
        if other == group { made } else { tubes.filter(tube => tube.group() == other) },
      )
    }

    tubes.append(made)
  }

  tubes
}

fn laid_flat(route: [Piece]) -> List<Mount> {
  claim identical(result.map(mount => mount.face.piece), route)
  claim every limits: Limits {
    if route.all(piece => piece.fits(limits)) { result.all(mount => mount.fits(limits)) }
  }

  route.map(piece => Mount.flat(piece))
}

fn route_for(group: Group, pieces: [Piece], strokes: [Stroke], limits: Limits) -> List<Piece> {
  proved require every piece in pieces { is_as_drawn(piece, strokes, limits) }
  claim if succeeds {
    every piece in result { piece.group() == group and piece.fits(limits) }
  }

  claim if succeeds {
    every piece in result { belongs(piece, strokes, limits) }
  }

  claim if succeeds {
    every index, stroke in strokes {
      every step in 0..stroke.steps() {
        carriers(result, index, step)
          == if stroke.group() == group { carriers(pieces, index, step) } else { 0 }
      }
    }
  }

  first = routed(pieces.filter(piece => piece.group() == group), limits.glass)
  var route = copy first
  for _ in 0..most_rounds {
    invariant every piece in route {
      piece.group() == group and piece.fits(limits) and piece.run.is_flat()
    }

    // Shorter links may allow a better division, whose tubes then have to be routed in their turn.
    next = routed_by_tube(tubes_along(laid_flat(route), group, limits), limits.glass)
    if next == route { break }

    route = next
  }

  route
}

// The link at a division is never made, so it should have no say in how either tube is routed.
fn routed_by_tube(tubes: [Tube], glass: Glass) -> List<Piece> {
  spec pieces = pieces_in(tubes)
  proved require every piece in pieces { piece.run.is_flat() }
  claim carry_the_same(result, pieces)
  claim every piece in result {
    any given in pieces { piece.is_like(given) }
  }

  var route = List<Piece>()
  for done, next in tubes {
    invariant carry_the_same(route, pieces_in(tubes[..done]))

    route.append(routed(next.pieces(), glass))
  }

  route
}

fn all_pieces(strokes: [Stroke], limits: Limits) -> List<Piece> {
  proved require every stroke in strokes { stroke.curve.run.glass == limits.glass }
  claim every piece in result { is_as_drawn(piece, strokes, limits) }
  claim every index, stroke in strokes {
    every step in 0..stroke.steps() { carriers(result, index, step) == 1 }
  }

  var pieces = List<Piece>()
  for done, next in strokes {
    invariant every index, stroke in strokes {
      every step in 0..stroke.steps() {
        carriers(pieces, index, step) == if index < done { 1 } else { 0 }
      }
    }

    pieces.append(pieces_of(next, done, limits))
  }

  pieces
}

// The search only says how to turn and sort the pieces, so no slip in it could lose or repeat one.
fn routed(pieces: [Piece], glass: Glass) -> List<Piece> {
  proved require every piece in pieces { piece.run.is_flat() }
  claim carry_the_same(result, pieces)
  claim every piece in result {
    any given in pieces { piece.is_like(given) }
  }

  claim never panics

  var places = Map<Span, Size>(), backward = Set<Span>()
  tour = tour_of(pieces, glass)
  for place, stop in tour {
    invariant every passed in tour[..place] { places.has(pieces[passed.index].span) }

    places[pieces[stop.index].span] = place
    if stop.is_reversed { backward.add(pieces[stop.index].span) }
  }

  turned = pieces.map(piece => if backward.has(piece.span) { piece.reversed() } else { piece })
  turned.sorted_by(piece => places.get(piece.span) else panic("the tour left out a piece"))
}

// Each stop in the tour is a piece, and each piece has a stop.
fn tour_of(pieces: [Piece], glass: Glass) -> List<Stop> {
  claim every stop in result { stop.index < pieces.size }
  claim every index in 0..pieces.size {
    any stop in result { stop.index == index }
  }

  stops = stops_for(pieces, glass)
  tour = short_tour(stops, glass)
  proof same_stops_cover(tour, stops)
  tour
}

fn stops_for(pieces: [Piece], glass: Glass) -> List<Stop> {
  claim result.size == pieces.size and every i, stop in result { stop.index == i }

  List.filled_by(pieces.size, index => Stop {
    index,
    entry: foot_before(pieces[index].start.pose, glass),
    exit: foot_after(pieces[index].end.pose, glass),
  })
}
