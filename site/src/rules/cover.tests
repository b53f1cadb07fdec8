import ../drawing/drawing { Drawing }
import ../drawing/helpers as writing { all_eased, drawn }
import ./clash { clashes_in }
import ./helpers { measured_covers, tangle }
import ./limits { Limits }
import ./sign { flat_tubes, make_tubes }

expect count_covers([]) == 0

// Glass that's clear is more than 4 mm apart in depth wherever it overlaps by 2.
fn check_against_slow_measure(tubes: [Tube], glass: Glass) -> Bool {
  if count_covers(tubes) == 0 {
    expect measured_covers(tubes, glass, lead: 4.0).is_empty()
    return false
  }

  expect not measured_covers(tubes, glass, overlap: 0.0, lead: 0.0).is_empty()
  true
}

test "a cover is found in a tangle just if a slow measure finds one" (seed: u32, glass: Glass) {
  _ = check_against_slow_measure(make_tubes(tangle(seed, 5, 200, glass), Limits { glass }), glass)
}

test "both measures find an elbow that only overlaps at its very end" {
  tubes = make_tubes(tangle(1341579216, 5, 200, :fine), Limits { glass: :fine })
  expect check_against_slow_measure(tubes, :fine)
}

// The red is cut at (700, 450), where its two elbows are lit. The blue ends near there.
fn beside_a_cut(x: Int, y: Int, glass: Glass) -> (List<Tube>, List<Tube>) {
  shapes = [drawn(:red, [(200, 450), (1200, 450)]), drawn(:blue, [(x, 200), (x, y)])]
  (strokes, limits) = (all_eased(Drawing { shapes }, glass), Limits { glass, length: 1000 })
  (flat_tubes(strokes, limits), make_tubes(strokes, limits))
}

test "an elbow that's moved across a cut is found to cover it just if it does" (glass: Glass) {
  found = List.filled_by(40, i => {
    (flat, _) = beside_a_cut(700, 430 + i, glass)
    check_against_slow_measure(flat, glass)
  })

  expect found.has(true) and found.has(false)
}

test "a flat sign with no clash is left as it is, even if an elbow covers the lit glass at a cut" {
  (flat, tubes) = beside_a_cut(700, 450, :heavy)
  expect clashes_in(flat).is_empty() and tubes == flat and count_covers(tubes) == 1
}
