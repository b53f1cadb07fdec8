import random
import ../drawing/helpers as writing { all_eased, typed }
import ../parts { parts_list }
import ./backwork { link }
import ./helpers { bar }
import ./limits { LengthLimit }
import ./run { millimeters }
import ./sign { all_pieces, flat_tubes, make_tubes }
import ./tour { tour_length }

fn linked_length(route: [Piece]) -> F64 {
  List
    .filled_by(route.size - 1, i => link(route[i].end.pose, route[i + 1].start.pose, :standard))
    .sum(run => millimeters(run.length))
}

test "a stroke is turned round to shorten its link" {
  [tube] =
    make_tubes([bar(0, 0, 450), bar(0, 100, 450)], Limits {}) else panic("there should be one")

  // Two quarter circles of 18 mm, and the 64 mm between them.
  expect millimeters(tube.links[0].length).is_near(56.55 + 64.0, 0.01)
  expect tube.lit_length() == 900_000

  // There are also four elbows, and two electrodes of 54 mm.
  expect millimeters(tube.length()).is_near(900.0 + 120.55 + 4.0 * 28.275 + 108.0, 0.01)
}

test "strokes that were drawn out of order are linked to their neighbors" {
  tubes = make_tubes([bar(400, 0, 90), bar(0, 0, 90), bar(600, 0, 90), bar(200, 0, 90)], Limits {})
  order = tubes[0].pieces().map(piece => Int(piece.span.stroke))
  expect order == [1, 3, 0, 2] or order == [2, 0, 3, 1]
}

test "the pieces are put in the order and direction that the search chose" (
  bars: [(u8, u8, i8); 6],
) {
  strokes = bars.map(((x, y, length)) => bar(Int(x) * 3, Int(y) * 3, Int(length)))
  pieces = all_pieces(strokes, Limits {})
  stops = stops_for(pieces, :standard)
  length = linked_length(routed(pieces, :standard))
  expect length.is_near(tour_length(short_tour(stops, :standard), :standard), 0.1)
  expect length <= linked_length(pieces) + 0.1
}

test "turning part of a tube round wouldn't shorten its links" (seed: u32, length: LengthLimit) {
  var rng = random.new(seed)
  strokes = List.filled_by(12, _ => bar(rng.below(600), rng.below(600), rng.below(600) - 300))
  for tube in flat_tubes(strokes, Limits { length }) {
    (pieces, made) = (tube.pieces(), tube.links.sum(run => millimeters(run.length)))
    for to in 1..=pieces.size {
      for from in 0..to {
        turned = pieces[from..to].reversed().map(piece => piece.reversed())
        expect made <= linked_length(pieces[..from] + turned + pieces[to..]) + 0.1
      }
    }
  }
}

test "a full wall's tubes have settled before the rounds run out" {
  set_time_limit(120s)
  var rng = random.new(7)
  strokes = List.filled_by(150, _ => bar(rng.below(1600), rng.below(900), rng.below(600) - 300))
  tubes = flat_tubes(strokes, Limits {})
  expect routed_by_tube(tubes, :standard) == tubes.flat_map(tube => tube.pieces())
}

// One round of routing would leave 6.74 m.
test "a word's tubes are routed again until their links stop getting shorter" {
  drawing = typed("VACANCY")
  tubes = flat_tubes(all_eased(drawing, :standard), Limits { length: 1800 })
  rows = parts_list(tubes)
  expect tubes.size == 4 and tubes.sum(tube => tube.links.size) == 6
  expect rows.sum(part => part.lit) == 444 and rows.sum(part => part.length) == 645
}
