import vectors { vec2 }
import ./color { Color }
import ./ease { ease }
import ./group { Group }
import ./helpers { bar, measured_clashes, points, tangle }
import ./limits { Limits }
import ./piece { Stroke }
import ./sign { flat_tubes }

fn clashes_of(strokes: [Stroke], glass: Glass = :standard) -> List<Clash> {
  clashes_in(flat_tubes(strokes, Limits { glass }))
}

expect clashes_in([]).is_empty()

test "both of two strokes clash where they cross, and nowhere else" {
  upright = Stroke {
    group: Group { color: :blue },
    curve: ease(points([(600, 200), (600, 700)]), :standard),
  }

  clashes = clashes_of([bar(300, 450, 600, :red), upright])
  expect Set.of(clashes.map(clash => clash.tube)).size == 2
  expect clashes.all(clash => (clash.at.x - 600.0).hypot(clash.at.y - 450.0) < 14.0)
}

test "a link whose feet meet clashes with itself, and with the wall" {
  clashes = clashes_of([bar(300, 450, 300), bar(636, 450, 300)])
  expect clashes.any(clash => clash.at.z < 18.0) and clashes.any(clash => clash.at.z > 66.0)
}

// The second stroke starts at each point between two of the first one's spots.
test "strokes side by side clash if they're closer than a diameter, and not with 2 mm to spare" {
  for glass in Glass.all {
    for shift in 0..14 {
      for (spare, is_clear) in [(-0.01, false), (2.0, true)] {
        strokes = [
          (Color.red, 0.0, 0.0),
          (Color.blue, F64(shift) / 2.0, F64(glass.diameter) + spare),
        ].map(((color, x, y)) => Stroke {
          group: Group { color },
          curve: ease([vec2(x, y), vec2(x + 200.0, y)], glass),
        })

        expect clashes_of(strokes, glass).is_empty() == is_clear
      }
    }
  }
}

test "the clashes that are found are those that a slow measure finds" (seed: u32, glass: Glass) {
  tubes = flat_tubes(tangle(seed, 4, 200, glass), Limits { glass })
  found = clashes_in(tubes)
  for sample in measured_clashes(tubes, glass) {
    expect found.any(clash => clash.tube == sample.tube and (clash.at - sample.at).length() < 6.5)
  }

  close = measured_clashes(tubes, glass, spare: 2.0)
  for clash in found {
    expect close.any(sample => clash.tube == sample.tube and (clash.at - sample.at).length() < 1.5)
  }
}
