import vectors { vec3 }
import ./glasswork { Stretch }

fn tube_between(start: Point, end: Point) -> TracedTube {
  spots = [start, end].map(point => vec3(point.x, point.y, 0.0))
  TracedTube { id: "", number: 1, color: :red, stretches: [Stretch { finish: :lit, spots }] }
}

test "a number stays at its end if there's room, and otherwise steps aside from the glass" {
  tubes = [
    tube_between(vec2(100.0, 300.0), vec2(132.0, 300.0)),
    tube_between(vec2(150.0, 300.0), vec2(500.0, 300.0)),
  ]
  places = labels_of(tubes).map(label => label.at.map(n => n.round()))
  expect places == [vec2(100.0, 300.0), vec2(132.0, 300.0), vec2(150.0, 266.0), vec2(500.0, 300.0)]
}

// A full wall at the shortest limit has fewer tubes than this.
test "the numbers of 300 tubes that all end in one corner each get a place on the paper" {
  set_time_limit(120s)
  labels = labels_of(List.filled(300, tube_between(vec2(5.0, 5.0), vec2(5.0, 5.0))))
  expect labels.size == 600
  for i, label in labels {
    expect paper.grown(-16.0).has(label.at)
    expect labels[..i].all(other => (other.at - label.at).length() >= 32.0)
  }
}
