import vectors { vec2, vec3 }
import ./clash { clashes_in }
import ./glass { Glass }
import ./helpers { measured_clashes, tangle }
import ./limits { Limits }
import ./sign { make_tubes }

fn along(tube: Size, from: Int, to: Int) -> List<Clash> {
  List.filled_by(Size((to - from) / 4 + 1), i => Clash {
    tube,
    at: vec3(F64(from + 4 * i), 0.0, 0.0),
  })
}

expect rings_around([]).is_empty()

test "two tubes that clash in one place share a ring, which is centered there" {
  expect rings_around(along(0, 88, 112) + along(2, 88, 112) + along(2, 500, 508)) == [
    Ring { at: vec3(100.0, 0.0, 0.0), tubes: [0, 2] },
    Ring { at: vec3(504.0, 0.0, 0.0), tubes: [2] },
  ]
}

test "a long clash has a row of rings" {
  expect rings_around(along(0, 0, 224)).map(ring => ring.at.x) == [36.0, 112.0, 188.0]
}

test "from any side, each clash that a slow measure finds is inside one of its tube's rings" (
  seed: u32,
  glass: Glass,
) {
  tubes = make_tubes(tangle(seed, 6, 100, glass), Limits { glass, length: 600 })
  rings = rings_around(clashes_in(tubes))
  for sample in measured_clashes(tubes, glass) {
    for slant in [vec2(0.0, 0.0), vec2(1.43, 0.22), vec2(-1.43, 0.22)] {
      expect rings.any(ring => {
        offset = sample.at - ring.at
        ring.tubes.has(sample.tube) and (offset.xy() + slant * offset.z).length() < 45.0
      })
    }
  }
}
