// The part of the wall that can be drawn on, in millimeters from its top left corner.
import vectors { vec2 }
import ../rules/pose { Point }

pub const wall_width = 1600.0
pub const wall_height = 900.0

// Strokes keep this far from the edges, which leaves room for their elbows.
const margin = 30.0

pub data Area { low: Point, high: Point }

pub const drawable = Area {
  low: vec2(margin, margin),
  high: vec2(wall_width - margin, wall_height - margin),
}

pub const whole_wall = Area { low: vec2(0.0, 0.0), high: vec2(wall_width, wall_height) }

// The pattern's paper. Glass may be three bend radii from the pen's line, an elbow goes on for one
// and a link flares by another, so the side of 15 mm glass can be 104 mm past the wall's edge. The
// paper has the wall's proportions, so that the page doesn't shift when the view changes.
pub const paper = Area { low: whole_wall.high * -0.125, high: whole_wall.high * 1.125 }

pub fn Area.around(points: [Point]) -> Area {
  require not points.is_empty()

  var area = Area { low: points[0], high: points[0] }
  for point in points {
    area = Area { low: area.low.min(point), high: area.high.max(point) }
  }

  area
}

pub fn Area.extent(self) -> Point { @high - @low }

pub fn Area.middle(self) -> Point { @low.mix(@high, 0.5) }

pub fn Area.grown(self, by: F64) -> Area { Area { low: @low - by, high: @high + by } }

pub fn Area.view_box(self) -> Text { "{@low.x} {@low.y} {@extent().x} {@extent().y}" }

pub fn Area.has(self, point: Point) -> Bool {
  @low.x <= point.x <= @high.x and @low.y <= point.y <= @high.y
}

pub fn Area.meets(self, other: Area) -> Bool {
  @low.x < other.high.x
    and other.low.x < @high.x
    and @low.y < other.high.y
    and other.low.y < @high.y
}

// The nearest point that can be drawn on, to a tenth of a millimeter so that it's short to save.
pub fn on_wall(point: Point) -> Point {
  point.map(n => n.round_to(1)).max(drawable.low).min(drawable.high)
}
