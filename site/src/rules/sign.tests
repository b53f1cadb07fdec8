import ./color { Color }
import ./ease { ease }
import ./glass { Glass }
import ./helpers { bar, check_traced, points, tangle }
import ./limits { LengthLimit }
import ./line { distance_to }
import ./pose { Spot }

fn strokes_in(tubes: [Tube]) -> List<List<Int>> {
  tubes.map(tube => tube.pieces().map(piece => Int(piece.span.stroke)).sorted()).sorted()
}

expect make_tubes([], Limits {}).is_empty()

test "strokes are linked by color, however they were interleaved" {
  tubes = make_tubes([bar(0, 0, 90), bar(0, 100, 90, :blue), bar(0, 200, 90)], Limits {})
  expect strokes_in(tubes) == [[0, 2], [1]]
  expect tubes.map(tube => tube.group.color) == [:blue, :pink]
}

fn owned(stroke: Stroke, owner: Size?) -> Stroke {
  Stroke { ..stroke, group: Group { ..stroke.group, owner } }
}

test "each owner's strokes are a tube, which comes after the rest of its color" {
  strokes: List<Stroke> = [
    owned(bar(0, 0, 90), 1),
    bar(0, 100, 90),
    owned(bar(0, 200, 90), 0),
    owned(bar(200, 0, 90), 1),
    bar(200, 100, 90),
    owned(bar(0, 300, 90, :blue), 2),
  ]
  tubes = make_tubes(strokes, Limits {})
  expect tubes.flat_map(tube => strokes_in([tube])) == [[5], [1, 4], [2], [0, 3]]
  expect tubes.map(tube => tube.group.owner) == [2, none, 0, 1]
}

test "an owner's strokes that are a millimeter too long are divided, and still share with none" {
  strokes = [owned(bar(0, 0, 450), 0), owned(bar(0, 100, 450), 0), bar(0, 200, 90)]
  expect strokes_in(make_tubes(strokes, Limits { length: 1242 })) == [[0, 1], [2]]
  expect strokes_in(make_tubes(strokes, Limits { length: 1241 })) == [[0], [1], [2]]
}

test "in a tangle, an owner's strokes are routed as they would be alone, and share no tube" (
  seed: u32,
  owners: [Bool?; 6],
  length: LengthLimit,
) {
  var strokes = tangle(seed, 6, 300, :standard)
  for i, owner in owners {
    strokes[i].group.owner = owner.map(is_first => if is_first { 0 } else { 1 })
  }

  limits = Limits { length }
  for tube in make_tubes(strokes, limits) {
    expect tube.pieces().all(piece => strokes[piece.span.stroke].group == tube.group)
  }

  flat = flat_tubes(strokes, limits)
  for owner in Set.of(strokes.map(stroke => stroke.group.owner)) {
    alone = strokes.filter(it => it.group.owner == owner).map(it => owned(it, none))
    expect flat.filter(tube => tube.group.owner == owner).map(tube => tube.spots())
      == flat_tubes(alone, limits).map(tube => tube.spots())
  }
}

test "a tube that's a millimeter too long is divided at its link, and not in a stroke" {
  strokes = [bar(0, 0, 450), bar(0, 100, 450)]
  expect strokes_in(make_tubes(strokes, Limits { length: 1242 })) == [[0, 1]]
  expect strokes_in(make_tubes(strokes, Limits { length: 1241 })) == [[0], [1]]
}

test "tubes aren't divided while their links would fit" {
  strokes = List.filled_by(6, row => bar(0, row * 100, 450))

  // One bar and its elbows take 506.55 mm, a link 120.55 mm and the electrodes 108 mm.
  for (length, count) in [(1241, 6), (1242, 3), (1868, 3), (1869, 2), (3750, 2), (3751, 1)] {
    expect make_tubes(strokes, Limits { length: LengthLimit(length) }).size == count
  }
}

// As one chain, the top two would be linked at their left ends, to come out beside the third.
test "a tube's strokes are linked at their nearest ends, whatever is in the next tube" {
  strokes = [bar(0, 0, 450), bar(180, 100, 270), bar(810, 100, 900)]
  tubes = make_tubes(strokes, Limits { length: 1300 })
  expect strokes_in(tubes) == [[0, 1], [2]]
  expect tubes.flat_map(tube => tube.links).map(run => Int(run.length)) == [120_550]
}

test "only a stroke that's too long by itself is cut" {
  tubes = make_tubes([bar(0, 0, 1350), bar(0, 700, 810)], Limits { length: 1000 })
  expect strokes_in(tubes) == [[0], [0], [1]]
}

// Each half has 423 mm of the stroke, and 165 mm of elbows and electrodes.
test "a stroke that two tubes can hold is cut only once" {
  tubes = make_tubes([bar(0, 0, 900)], Limits { length: 600 })
  expect tubes.map(tube => Int(tube.length())) == [587_550, 587_550]
}

// This follows each tube from one electrode to the other, as the page does to draw it.
test "traced tubes are gentle, end on the wall, and light up just their strokes" (
  pens: [([(u8, u8); 3], Bool); 4],
  glass: Glass,
  length: LengthLimit,
  is_flat: Bool,
) {
  strokes = pens.map(((pen, is_red)) => Stroke {
    group: Group { color: if is_red { :red } else { :blue } },
    curve: ease(points(pen.map(((x, y)) => (Int(x) * 2, Int(y) * 2))), glass),
  })

  var lit = List<(Color, List<Spot>)>()
  limits = Limits { glass, length }
  for tube in if is_flat { flat_tubes(strokes, limits) } else { make_tubes(strokes, limits) } {
    var pose = tube.start(), whole: List<Spot> = [tube.start().at]
    for section in tube.sections() {
      spots = pose.trace(section.run.bends)
      whole.extend(spots[1..])
      if section.finish is :lit { lit.push((tube.group.color, spots)) }
    }

    check_traced(whole, limits)
  }

  lines = strokes.map(stroke => {
    var pose = copy stroke.curve.start
    (stroke.group.color, pose.trace(stroke.curve.run.bends))
  })

  // The elbows at a cut go straight on, where the stroke may have curved away. An end may stop
  // a radius and a half short to clear a clash.
  short = if is_flat { 1.0 } else { 1.51 }
  expect is_covered(lines, lit, short * glass.radius()) and is_covered(lit, lines, glass.radius())
}

fn is_covered(lines: [(Color, List<Spot>)], by_lines: [(Color, List<Spot>)], within: F64) -> Bool {
  flat = by_lines.map(((color, spots)) => (color, spots.map(spot => spot.xy())))
  lines.all(((color, spots)) => spots.all(spot => {
    flat.any(((other, line)) => other == color and distance_to(line, spot.xy()) < within)
  }))
}
