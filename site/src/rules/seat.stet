// Searches for depths and elbows at which one piece has no faults among a crowd of other glass. A
// fault is a clash, or a cover if the crowd minds those.
import vectors { Vec3 }
import ./backwork { layer_depth }
import ./crowd { Crowd, Obstacle }
import ./ease { most_setback }
import ./elbows { elbows_for, leg_spots, price_of }
import ./face { Face }
import ./faults { Faults, fault_price }
import ./glass { Glass }
import ./limits { Limits }
import ./mount { Mount }
import ./piece { Piece, Tip }
import ./pose { Spot }
import ./relief { Level, Relief }
import ./strand { Strand }

// Going back is worse than coming forward, since the links need that room.
const ramp_price = 8.0
const forward_price = 6.0
const backward_price = 10.0

const levels: List<Level> = [0, 1, -1, 2, 3, 4]

// Of the reliefs that look best in a sketch, only this many are bent and measured.
const most_trials = 6

// Spots with faults are taken for one place, if they're no more than this many steps apart.
const trouble_gap = 3

// What may be changed. The simpler ways are tried on the whole sign first.
pub type Freedom = elbows | level | ramps

// A mount, with its face and its two legs as others have to keep clear of them.
pub data Seat {
  mount: Mount,
  face: Frozen<Obstacle>,
  start: Frozen<Obstacle>,
  end: Frozen<Obstacle>,
}

pub fn Seat.new(take mount: Mount) -> Seat {
  claim identical(result.mount, mount)

  (face, first, last) = (mount.face, mount.start.shape, mount.end.shape)
  (piece, glass) = (face.piece, face.run.glass)
  Seat {
    face: Frozen.of(Obstacle {
      role: :face,
      strand: Frozen.of(Strand(mount.face_spots(), glass)),
      with_elbows: if piece.is_cut() { Frozen.of(Strand(mount.lit_spots(), glass)) } else { none },
    }),
    start: leg_at(piece.start, leg_spots(face.first_tip(first.setback), first, glass), glass),
    end: leg_at(piece.end, leg_spots(face.last_tip(last.setback), last, glass), glass),
    mount,
  }
}

fn leg_at(tip: Tip, spots: [Spot], glass: Glass) -> Frozen<Obstacle> {
  require not spots.is_empty()

  Frozen.of(Obstacle {
    role: if tip.is_cut { :bare } else { :painted },
    strand: Frozen.of(Strand(spots, glass)),
  })
}

type Trial { seat: Seat, cost: F64, is_clear: Bool, is_start_blocked: Bool, is_end_blocked: Bool }

spec fn is_for(trial: Trial, piece: Piece, limits: Limits) -> Bool {
  identical(trial.seat.mount.face.piece, piece) and trial.seat.mount.fits(limits)
}

// `flat` has a spot at the start of each of the piece's steps, and one at its end.
type Search { piece: Piece, flat: List<Spot>, limits: Limits, best: Trial }

// The best seat that it finds, which may be the one that the piece has.
pub fn reseated(take seat: Seat, freedom: Freedom, limits: Limits, edit crowd: Crowd) -> Seat {
  claim result.mount.stands_in_for(seat.mount, limits)

  present = judged(seat, edit crowd)
  if present.cost == 0.0 { return present.seat }

  // The elbows are chosen afresh, since what they made way for may have moved.
  piece = present.seat.mount.face.piece
  var pose = copy piece.start.pose
  best = tried(piece, present.seat.mount.face.relief, limits, edit crowd) else present
  var search = Search { piece, flat: pose.trace(piece.run.bends), limits, best }
  if freedom is not :elbows {
    search.try_best_of(levels.map(level => Relief { level }), edit crowd)
  }

  if freedom is not :ramps or not piece.leeway.can_sway { return search.best.seat }
  search.add_ramps(edit crowd)
  forward = copy search.best
  if forward.cost < fault_price or crowd.is_tired() { return forward.seat }

  // A fresh start from the lowest level has more room above it, and shorter electrodes to pay for
  // its ramps.
  search.best = tried(piece, Relief { level: -1 }, limits, edit crowd) else return forward.seat
  search.add_ramps(edit crowd)
  if search.best.cost < forward.cost { search.best.seat } else { forward.seat }
}

// Moves a seat that covers or is covered to a better one that has no clash. It leaves one that
// clashes, or a tangle would take all of the effort.
pub fn uncovered(take seat: Seat, freedom: Freedom, limits: Limits, edit crowd: Crowd) -> Seat {
  claim result.mount.stands_in_for(seat.mount, limits)

  if covers_of(seat, edit crowd).is_empty() { return seat }
  present = judged(seat, edit crowd)
  if not present.is_clear { return present.seat }
  found = judged(reseated(copy present.seat, freedom, limits, edit crowd), edit crowd)
  if found.is_clear and found.cost < present.cost { found.seat } else { present.seat }
}

fn Search.add_ramps(edit self, edit crowd: Crowd) {
  claim identical(@piece, old @piece) and @limits == old @limits
  claim identical(@best, old @best) or is_for(@best, @piece, @limits)

  for (first, last) in @troubles(edit crowd) {
    if crowd.is_tired() or @best.cost < fault_price { break }
    reliefs = @best.seat.mount.face.relief.changes_around(first, last, @piece.run.bends.size)
    @try_best_of(reliefs, edit crowd)
  }
}

fn Search.try_best_of(edit self, reliefs: [Relief], edit crowd: Crowd) {
  claim identical(@piece, old @piece) and @limits == old @limits
  claim identical(@best, old @best) or is_for(@best, @piece, @limits)

  var hopes = List<(F64, Relief)>()
  for relief in reliefs {
    price = relief_price(relief, @piece)
    if price >= @best.cost or relief == @best.seat.mount.face.relief or crowd.is_tired() {
      continue
    }

    hopes.push((price + fault_price * F64(@sketched_faults(relief, edit crowd).size), relief))
  }

  hopes.sort_by(it => it.0.to_int_clamped())
  for (hope, relief) in hopes[..min(most_trials, hopes.size)] {
    if hope >= @best.cost or crowd.is_tired() { break }
    if tried(@piece, relief, @limits, edit crowd) is some(trial) and trial.cost < @best.cost {
      @best = trial
    }
  }
}

// The steps that would have faults, if the flat glass could simply be lifted. It leaves out those
// at the ends, which may stop short.
fn Search.sketched_faults(self, relief: Relief, edit crowd: Crowd) -> List<Size> {
  layer = layer_depth(@limits.glass)
  var sketch = List<Spot>()
  for step in most_setback..@flat.size - most_setback {
    sketch.push(Vec3.of(@flat[step].xy(), -relief.level_at(step) * layer))
  }

  if sketch.is_empty() { return [] }
  strand = Strand.through(sketch)
  (crowd.clashes(strand) + crowd.covered_spots(strand)).sorted()
}

// The first and last steps of each place that has faults.
fn Search.troubles(self, edit crowd: Crowd) -> List<(Size, Size)> {
  var troubles = List<(Size, Size)>()
  for index in @sketched_faults(@best.seat.mount.face.relief, edit crowd) {
    step = min(index + most_setback, @flat.size)
    if troubles.last() is some((first, last)) and step - last <= trouble_gap {
      troubles[troubles.size - 1] = (first, step)
    } else {
      troubles.push((step, step))
    }
  }

  if @best.is_start_blocked { troubles.push((0, 0)) }
  if @best.is_end_blocked { troubles.push((@flat.size, @flat.size)) }
  troubles
}

fn tried(piece: Piece, relief: Relief, limits: Limits, edit crowd: Crowd) -> Trial? {
  claim if result is some(trial) { is_for(trial, piece, limits) }

  crowd.charge_for_bending(piece.run)
  face = try Face.of(piece, relief)
  (first, last) = elbows_for(face, edit crowd)
  judged(Seat(try Mount.of(face, first, last, limits)), edit crowd)
}

fn judged(take seat: Seat, edit crowd: Crowd) -> Trial {
  claim identical(result.seat, seat)

  clashes = clashes_of(seat, edit crowd)
  covers = covers_of(seat, edit crowd)
  Trial {
    is_clear: clashes.is_empty(),
    cost: clashes.price()
      + covers.price()
      + relief_price(seat.mount.face.relief, seat.mount.face.piece)
      + price_of(seat.mount.start.shape)
      + price_of(seat.mount.end.shape),
    is_start_blocked: clashes.blocks_start() or covers.blocks_start(),
    is_end_blocked: clashes.blocks_end() or covers.blocks_end(),
    seat,
  }
}

// The piece is measured in one strand, since it can meet itself. Each tip counts with its leg.
fn clashes_of(seat: Seat, edit crowd: Crowd) -> Faults {
  (start, face, end) = (seat.start.strand.spots, seat.face.strand.spots, seat.end.strand.spots)
  whole = Strand.through(start.reversed() + face[1..] + end[1..])
  Faults(crowd.clashes(whole), start.size, whole.spots.size - end.size)
}

// The spots of its lit glass that are covered, and the legs that cover any.
fn covers_of(seat: Seat, edit crowd: Crowd) -> Faults {
  (start, lit, end) = (seat.start, seat.face.lit(), seat.end)
  var faults = Faults(crowd.covered_spots(lit), 0, lit.spots.size)
  faults.in_start_leg =
    start.role is :painted and crowd.has_light_behind(start.strand, lit.spots.reversed())
  faults.in_end_leg = end.role is :painted and crowd.has_light_behind(end.strand, lit.spots)
  faults
}

// It goes by the levels at the piece's start, middle and end.
fn relief_price(relief: Relief, piece: Piece) -> F64 {
  steps = piece.run.bends.size
  var price = 0.0
  for ramp in relief.ramps { price += ramp_price * ramp.rise.abs() }
  for step in [0, steps / 2, steps] {
    level = relief.level_at(step)
    price += max(level * forward_price, -level * backward_price) / 3.0
  }

  price
}
