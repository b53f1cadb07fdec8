// Searches for an order and directions in which to visit some strokes, so that the links between
// them are short. It finds a good tour, and not always the best.
import ./backwork { link_length }
import ./glass { Glass }
import ./pose { Point }

// A change has to save this many millimeters, so that rounding can't keep the search going.
const least_saving = 0.01

// The search starts afresh from several strokes, as long as that's cheap.
const restart_budget = 200

// A tour settles in a few rounds. This only makes sure that the search ends.
const most_rounds = 200

const longest_move = 3

// A stroke's index, and where the glass comes up to it and goes down again.
pub data Stop { index: Size, entry: Point, exit: Point, is_reversed: Bool = false }

fn Stop.reversed(self) -> Stop {
  Stop { index: @index, entry: @exit, exit: @entry, is_reversed: not @is_reversed }
}

pub spec fn visits(tour: [Stop], index: Int) -> Int { tour.count(stop => stop.index == index) }

// Whether the two have the same strokes, in any order and either way round.
pub spec fn has_same_stops(tour: [Stop], other: [Stop]) -> Bool {
  tour.size == other.size and every index: Int { visits(tour, index) == visits(other, index) }
}

// Whether each stroke that the first tour visits is in the second.
pub spec fn is_covered_by(tour: [Stop], other: [Stop]) -> Bool {
  every stop in tour {
    any twin in other { twin.index == stop.index }
  }
}

pub proof fn same_stops_cover(tour: [Stop], other: [Stop]) {
  require has_same_stops(tour, other)
  claim is_covered_by(tour, other)

  prove every stop in tour { visits(other, stop.index) > 0 }
}

// The result's links are never longer than they'd be in the order given.
pub fn short_tour(stops: [Stop], glass: Glass) -> List<Stop> {
  claim has_same_stops(result, stops)
  claim terminates
  claim never panics

  var best = improved(stops, glass)
  if stops.size < 3 { return best }
  for first in 0..min(stops.size, restart_budget / stops.size + 1) {
    tour = improved(nearest_first(stops, first, glass), glass)
    if tour_length(tour, glass) < tour_length(best, glass) - least_saving { best = tour }
  }

  best
}

// The length of all the links, in millimeters.
pub fn tour_length(tour: [Stop], glass: Glass) -> F64 {
  var length = 0.0
  for i in 1..tour.size { length += hop(tour[i - 1].exit, tour[i].entry, glass) }
  length
}

// There's no link before a tour's first stop or after its last.
fn hop(from: Point?, to: Point?, glass: Glass) -> F64 {
  (some(a), some(b)) = (from, to) else return 0.0
  link_length((b - a).length(), glass)
}

fn exit_before(tour: [Stop], at: Size) -> Point? {
  require at <= tour.size

  if at == 0 { none } else { tour[at - 1].exit }
}

fn entry_at(tour: [Stop], at: Size) -> Point? {
  require at <= tour.size

  if at == tour.size { none } else { tour[at].entry }
}

// Always goes on to the nearest end of a stroke that's left.
fn nearest_first(stops: [Stop], first: Size, glass: Glass) -> List<Stop> {
  require first < stops.size
  claim has_same_stops(result, stops)

  var left: List<Stop> = copy stops
  var tour: List<Stop> = [left.remove(first)]
  while not left.is_empty() {
    invariant not tour.is_empty() and has_same_stops(tour + left, stops)

    here = tour[tour.size - 1].exit
    var nearest = 0, shortest = F64.infinity(), is_backward = false
    for i, stop in left {
      (forward, backward) = (hop(here, stop.entry, glass), hop(here, stop.exit, glass))
      if min(forward, backward) < shortest {
        (nearest, shortest, is_backward) = (i, min(forward, backward), backward < forward)
      }
    }

    next = left.remove(nearest)
    tour.push(if is_backward { next.reversed() } else { next })
  }

  tour
}

// Reverses and moves stretches of the tour until neither helps.
fn improved(stops: [Stop], glass: Glass) -> List<Stop> {
  claim has_same_stops(result, stops)

  var tour: List<Stop> = stops
  for _ in 0..most_rounds {
    if not improve_once(edit tour, glass) { break }
  }

  tour
}

// Tries each stretch, and returns whether any changed.
fn improve_once(edit tour: List<Stop>, glass: Glass) -> Bool {
  claim has_same_stops(tour, old tour)

  var has_changed = false
  for from in 0..tour.size {
    invariant has_same_stops(tour, old tour)

    for to in from + 1..=tour.size {
      if reverse_if_shorter(edit tour, from, to, glass) { has_changed = true }
      if to - from <= longest_move and move_if_shorter(edit tour, from, to, glass) {
        has_changed = true
      }
    }
  }

  has_changed
}

fn reverse_if_shorter(edit tour: List<Stop>, from: Size, to: Size, glass: Glass) -> Bool {
  require from < to <= tour.size
  claim has_same_stops(tour, old tour)

  (before, after) = (exit_before(tour, from), entry_at(tour, to))
  (entry, exit) = (tour[from].entry, tour[to - 1].exit)
  saving = added_length(before, entry, exit, after, glass)
    - added_length(before, exit, entry, after, glass)
  if saving < least_saving { return false }
  turn_around(edit tour, from, to)
  true
}

// Moves the stretch to the first gap where it costs less, facing either way.
fn move_if_shorter(edit tour: List<Stop>, from: Size, to: Size, glass: Glass) -> Bool {
  require from < to <= tour.size
  claim has_same_stops(tour, old tour)

  (entry, exit) = (tour[from].entry, tour[to - 1].exit)
  cost = added_length(exit_before(tour, from), entry, exit, entry_at(tour, to), glass)
  for gap in 0..=tour.size {
    if from <= gap <= to { continue }
    (before, after) = (exit_before(tour, gap), entry_at(tour, gap))
    forward = added_length(before, entry, exit, after, glass)
    backward = added_length(before, exit, entry, after, glass)
    if cost - min(forward, backward) < least_saving { continue }
    if backward < forward { turn_around(edit tour, from, to) }
    tour = if gap < from {
      tour[..gap] + tour[from..to] + tour[gap..from] + tour[to..]
    } else {
      tour[..from] + tour[to..gap] + tour[from..to] + tour[gap..]
    }

    return true
  }

  false
}

// What it adds to the links to take in a stretch between two points.
fn added_length(before: Point?, entry: Point, exit: Point, after: Point?, glass: Glass) -> F64 {
  hop(before, entry, glass) + hop(exit, after, glass) - hop(before, after, glass)
}

fn turn_around(edit tour: List<Stop>, from: Size, to: Size) {
  require from < to <= tour.size
  claim has_same_stops(tour, old tour)

  tour[from..to].reverse()
  for i in from..to { tour[i] = tour[i].reversed() }
}
