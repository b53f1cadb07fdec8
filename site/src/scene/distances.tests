import test_tabs { BrowserTab, css }
import vectors { vec3 }
import ../drawing/drawing { Drawing }
import ../drawing/examples { Example }
import ../drawing/helpers as writing { all_eased, drawn }
import ../helpers { drag, figure, open_empty_wall, open_saved, lines_at, totals }
import ../rules/limits { Limits }
import ../rules/line { distance_to }
import ../rules/sign { make_tubes }
import ./glasswork { Stretch, trace_tubes }
import ./labels { labels_of }

fn distances(tab: BrowserTab) -> List<Text> { tab.texts(css(".distance")) }

fn states_usual(tab: BrowserTab, millimeters: Int) -> Bool {
  tab.has_text(css(".usual-distance"), "is {millimeters} mm from the wall")
}

test "of two strokes that cross, one has its distance, until the other is erased" with test_tabs {
  tab = open_empty_wall()
  tab.click("Red")
  drag(tab, [(300, 450), (900, 450)])
  tab.click("Blue")
  drag(tab, [(600, 200), (600, 700)])
  tab.click("Pattern")
  expect totals(tab)[..2] == ["2", "0"] and figure(tab, "Clashes") == "0"
  expect distances(tab) == ["86 mm"] and figure(tab, "Depth") == "86 mm" and states_usual(tab, 72)
  expect lines_at(tab, ".pointer")[0][0].y == 450.0

  tab.click("Erase")
  drag(tab, [(600, 250)])
  expect totals(tab) == ["1", "0", "0.60 m", "0.76 m"] and figure(tab, "Depth") == "72 mm"
  expect distances(tab).is_empty()
}

test "a stroke that passes over itself has its least and greatest distance" with test_tabs {
  tab = open_saved(Drawing {
    shapes: [drawn(:pink, [(300, 600), (800, 200), (800, 600), (300, 200)])],
  })

  tab.click("Pattern")
  expect distances(tab) == ["72–86 mm"] and totals(tab)[..2] == ["1", "0"]
  expect figure(tab, "Clashes") == "0" and tab.count(css(".nearer")) > 0
}

test "a sign that's clear as it lies has only the usual distance, even at a cut" with test_tabs {
  tab = open_empty_wall()
  for y in [300, 500] { drag(tab, [(200, y), (500, y)]) }
  tab.click("Pattern")
  expect tab.texts(css(".stats dd")) == ["1", "1", "0.60 m", "1.04 m", "72 mm", "0"]
  expect distances(tab).is_empty() and states_usual(tab, 72) and tab.count(css(".clash")) == 0
  tab.click("15 mm")
  expect figure(tab, "Depth") == "100 mm" and states_usual(tab, 100)
  tab.type("Longest tube", "600")
  drag(tab, [(200, 700), (1200, 700)])
  expect tab.has_text(css(".alert"), "too long for one tube") and distances(tab).is_empty()
}

fn check_placing(distances: [Distance], labels: [Label]) {
  for i, distance in distances {
    box = distance.box
    expect box.low.x >= -200.0
      and box.low.y >= -112.5
      and box.high.x <= 1800.0
      and box.high.y <= 987.0
    expect labels.all(label => (label.at.max(box.low).min(box.high) - label.at).length() >= 16.0)
    for other in distances[..i] {
      apart = (other.box.middle() - box.middle()).abs() - (other.box.extent() + box.extent()) / 2.0
      expect max(apart.x, apart.y) > -0.001
    }
  }
}

// This goes by the glass as it's drawn, which is traced from each tube's first electrode.
test "each example's figures are beside their strokes, and agree with the glass" (
  example: Example,
) {
  tubes = trace_tubes(make_tubes(all_eased(example.drawing(), :standard), Limits { length: 4000 }))
  found = distances_of(tubes, labels_of(tubes), 72.0)
  check_placing(found, labels_of(tubes))
  strokes = tubes.flat_map(tube => tube.strokes.flat_map(spots => spots))
  for stretch in tubes.flat_map(tube => tube.stretches).filter(it => it.finish is :lit) {
    // The elbows at a cut are lit, and aren't counted in the figure.
    if [stretch.spots, stretch.spots.reversed()].any(it => it[0].z - it[1].z > 1.0) { continue }
    from_wall = stretch.spots.map(spot => (72.0 - spot.z).round())
    (least, greatest) = (from_wall.min() else 0.0, from_wall.max() else 0.0)
    line = stretch.spots.map(spot => spot.xy())
    own = found.filter(distance => distance_to(line, distance.anchor) < 0.1)
    expect own.all(distance => (distance.box.middle() - distance.anchor).length() < 140.0)
    expect own.all(distance => strokes.all(spot => not distance.box.has(spot.xy())))
    expect own.map(distance => distance.text)
      == if least != greatest {
        ["{least}–{greatest} mm"]
      } else if least != 72.0 {
        ["{least} mm"]
      } else {
        []
      }
  }
}

// A full wall at the shortest limit has 256 pieces, and far fewer get a figure that's this long.
test "the figures of 260 strokes that are all in one corner each get a place on the paper" {
  set_time_limit(120s)
  spots = [vec3(5.0, 895.0, -28.0), vec3(9.0, 895.0, -56.0)]
  tube = TracedTube {
    id: "",
    number: 1,
    color: :red,
    stretches: [Stretch { finish: :lit, spots }],
    strokes: [spots],
  }

  tubes = List.filled(260, tube)
  labels = labels_of(tubes)
  found = distances_of(tubes, labels, 72.0)
  expect found.size == 260 and found[0].text == "100–128 mm"
  expect labels.all(label => label.at.y <= 987.0 - 16.0)
  check_placing(found, labels)
}
