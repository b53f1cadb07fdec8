// Searches for a depth and elbows at which one piece is clear of a crowd of other glass.
import ./crowd { Crowd }
import ./elbows { elbows_for, leg_spots, price_of }
import ./face { Face, Level }
import ./limits { Limits }
import ./mount { Mount }
import ./piece { Piece }
import ./strand { Strand }

// One spot that clashes is worse than any way of clearing it.
const clash_price = 200.0

// Further back is a little worse than further forward, since the links need that room.
const levels: List<Level> = [0, 1, -1, 2, 3, 4]

// What may be changed. The cheaper ways are tried on the whole sign first.
pub type Freedom = elbows | depth

// A mount, with its lit glass and its legs as others have to keep clear of them.
pub data Seat {
  mount: Mount,
  level: Level = 0,
  lit: Frozen<Strand>,
  start: Frozen<Strand>,
  end: Frozen<Strand>,
}

pub fn Seat.new(take mount: Mount, level: Level = 0) -> Seat {
  (face, first, last) = (mount.face, mount.start.shape, mount.end.shape)
  (tip, glass) = (face.first_tip(first.setback), face.run.glass)
  var pose = tip.turned_around()
  Seat {
    lit: Frozen.of(Strand(pose.trace(mount.lit.bends), glass)),
    start: Frozen.of(Strand(leg_spots(tip, first, glass), glass)),
    end: Frozen.of(Strand(leg_spots(face.last_tip(last.setback), last, glass), glass)),
    level,
    mount,
  }
}

type Trial { seat: Seat, cost: F64 }

// The best seat that it finds, which may be the one that the piece has.
pub fn reseated(take seat: Seat, freedom: Freedom, limits: Limits, edit crowd: Crowd) -> Seat {
  present = judged(seat, edit crowd)
  if present.cost == 0.0 { return present.seat }
  piece = present.seat.mount.face.piece
  var best = tried(piece, present.seat.level, limits, edit crowd) else present
  if freedom is :elbows { return best.seat }
  for level in levels {
    if crowd.is_tired() or level_price(level) >= best.cost { break }
    if tried(piece, level, limits, edit crowd) is some(trial) and trial.cost < best.cost {
      best = trial
    }
  }

  best.seat
}

fn tried(piece: Piece, level: Level, limits: Limits, edit crowd: Crowd) -> Trial? {
  face = Face.level(piece, level)
  (first, last) = elbows_for(face, edit crowd)
  judged(Seat(try Mount.of(face, first, last, limits), level), edit crowd)
}

fn judged(take seat: Seat, edit crowd: Crowd) -> Trial {
  whole = Strand(
    seat.start.spots.reversed() + seat.lit.spots[1..] + seat.end.spots[1..],
    seat.mount.lit.glass,
  )
  price =
    level_price(seat.level) + price_of(seat.mount.start.shape) + price_of(seat.mount.end.shape)
  Trial { seat, cost: price + clash_price * F64(crowd.clashes(whole).size) }
}

fn level_price(level: Level) -> F64 {
  if level < 0 { 10.0 } else { 6.0 * F64(level) }
}
