import random
import vectors { vec2 }

fn stops_of(ends: [(Int, Int, Int, Int)]) -> List<Stop> {
  List.filled_by(ends.size, index => {
    (x, y, to_x, to_y) = ends[index]
    Stop { index, entry: vec2(F64(x), F64(y)), exit: vec2(F64(to_x), F64(to_y)) }
  })
}

// Tries every order and direction.
fn best_length(here: Point?, left: [Stop]) -> F64 {
  if left.is_empty() { return 0.0 }
  var best = F64.infinity()
  for i, stop in left {
    rest = left[..i] + left[i + 1..]
    for (entry, exit) in [(stop.entry, stop.exit), (stop.exit, stop.entry)] {
      first = if here is some(from) { link_length((entry - from).length(), :slim) } else { 0.0 }
      best = min(best, first + best_length(exit, rest))
    }
  }

  best
}

test "dashes that were drawn out of order and backward are visited along their line" {
  stops = stops_of([(400, 0, 500, 0), (100, 0, 0, 0), (700, 0, 600, 0), (200, 0, 300, 0)])
  visits = short_tour(stops, :slim).map(stop => (Int(stop.index), stop.is_reversed))
  expect visits == [(1, true), (3, false), (0, false), (2, true)]
    or visits == [(2, false), (0, true), (3, true), (1, false)]
}

test "a tour has each stop once, and is no longer than the order it was given" (
  ends: List<(u8, u8, u8, u8)>,
) {
  stops = stops_of(ends.map(((a, b, c, d)) => (Int(a), Int(b), Int(c), Int(d))))
  tour = short_tour(stops, :slim)
  upright = tour.map(stop => if stop.is_reversed { stop.reversed() } else { stop })
  expect upright.sorted_by(stop => stop.index) == stops
  expect tour_length(tour, :slim) <= tour_length(stops, :slim)
}

test "tours of six strokes are within a twentieth of the best, and nearly always are the best" {
  set_time_limit(120s)
  var rng = random.new(7), misses = 0
  for _ in 0..40 {
    stops = stops_of(
      List.filled_by(6, _ => (rng.below(900), rng.below(500), rng.below(900), rng.below(500)))
    )
    (found, best) = (tour_length(short_tour(stops, :slim), :slim), best_length(none, stops))
    expect best - 0.01 <= found <= best * 1.05
    if found > best + 0.1 { misses += 1 }
  }

  expect misses <= 2
}

test "the search settles on a full wall's strokes, well before it runs out of rounds" {
  set_time_limit(120s)
  var rng = random.new(7), rounds = 0
  var tour = stops_of(
    List.filled_by(150, _ => (rng.below(1600), rng.below(900), rng.below(1600), rng.below(900)))
  )
  while improve_once(edit tour, :slim) { rounds += 1 }
  expect 1 < rounds < most_rounds / 10
}
