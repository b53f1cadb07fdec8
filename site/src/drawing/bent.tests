import vectors { vec2 }
import ../rules/limits { Limits }
import ../rules/sign { make_tubes }
import ./drawing { Drawing }
import ./grip { grips_on, lines_between, shape_at }
import ./helpers as writing { drawn }
import ./shape { Shape }

// Each shape has a color of its own, and the second is cut in two.
test "whichever line gets no glass, each tube leads back to its own line and shape" {
  lost = each(0..3)
  shapes: List<Shape> = [
    drawn(:red, [(200, 100), (500, 100)]),
    drawn(:green, [(200, 300), (1100, 300)]),
    drawn(:blue, [(200, 500), (500, 500)]),
  ]
  drawing = Drawing { shapes }
  var eased = drawing.eased(:standard)
  eased[lost] = none
  bent = Bent(drawing.pen_lines(), eased)
  expect bent.unbent == shapes[lost].lines and bent.strokes.size == 2
  for tube in make_tubes(bent.strokes, Limits { length: 600 }) {
    index = shapes.find_where(it => it.color == tube.group.color) else panic("it has no shape")
    (grips, glass) = (grips_on(tube, bent), tube.mounts[0].face_spots()[0].xy())
    expect bent.lines_in(tube) == shapes[index].lines and shape_at(grips, glass) == index
    erased = lines_between(grips, vec2(glass.x, 50.0), vec2(glass.x, 550.0))
    expect drawing.without(erased).shapes == shapes[..index] + shapes[index + 1..]
  }
}

test "a tube's lines come once each, in the order that they were drawn" {
  drawing = Drawing { shapes: [500, 100, 300].map(y => drawn(:red, [(200, y), (500, y)])) }
  bent = Bent(drawing.pen_lines(), drawing.eased(:standard))
  [tube] = make_tubes(bent.strokes, Limits {}) else panic("there should be one")
  expect tube.pieces()[1].span.stroke == 2 and bent.lines_in(tube) == drawing.lines()
  expect grips_on(tube, bent).map(grip => grip.pen_line) == drawing.pen_lines()
}
