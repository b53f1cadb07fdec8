// What the person has drawn, before any of it is bent.
import json { Json }
import ../rules/ease { ease }
import ../rules/glass { Glass }
import ../rules/line { distance_to, respaced }
import ../rules/piece { Stroke }
import ../rules/pose { Point }
import ./shape { Line, Shape }

// These keep the page quick. The ink is in millimeters.
pub const most_strokes = 150
pub const most_ink = 50_000.0

// How near the pointer has to come to a stroke to pick or erase it, in millimeters.
pub const reach = 24.0

pub data Drawing { shapes: List<Shape> = [] }
pub Drawing is Json

pub fn Drawing.lines(self) -> List<Line> { @shapes.flat_map(shape => shape.lines) }

pub fn Drawing.is_too_full(self) -> Bool {
  @shapes.sum(shape => shape.lines.size) > most_strokes
    or @shapes.sum(shape => shape.ink()) > most_ink
}

pub fn Drawing.eased(self, glass: Glass) -> List<Stroke> {
  @shapes.flat_map(shape => shape.lines.map(line => Stroke {
    color: shape.color,
    curve: ease(line, glass),
  }))
}

// The index of the nearest shape that's within reach. A later one wins a tie, as it's on top.
pub fn Drawing.shape_at(self, point: Point) -> Size? {
  var found: Size? = none, nearest = reach
  for index, shape in @shapes {
    distance = shape.distance_to(point)
    if distance <= nearest { (found, nearest) = (index, distance) }
  }

  found
}

// The strokes that an eraser would touch on its way between two points.
pub fn Drawing.lines_between(self, from: Point, to: Point) -> List<Line> {
  path = respaced([from, to], reach / 2.0)
  @lines().filter(line => path.any(point => distance_to(line, point) <= reach))
}

pub fn Drawing.without(self, erased: [Line]) -> Drawing {
  var shapes = List<Shape>()
  for shape in @shapes {
    lines = shape.lines.filter(line => not erased.has(line))
    if not lines.is_empty() { shapes.push(Shape { color: shape.color, lines }) }
  }

  Drawing { shapes }
}
