import json { Json }
import ../rules/color { Color }
import ../rules/line { length_of }
import ../rules/pose { Point }
import ./wall { Area, drawable, on_wall }

// A shape isn't shrunk to less than this across, since rounding would then spoil it.
const smallest_size = 60.0

// One stroke of the pen.
pub type Line = List<Point> where not it.is_empty() and it.all(point => drawable.has(point))

// Strokes that are moved together, such as those of a typed word.
pub data Shape { color: Color, lines: List<Line>, has_own_tube: Bool = false }
  where not lines.is_empty()

pub Shape is Json

// Scales some lines and puts their middle at `middle`, or as near to it as keeps them on the wall.
// They're made smaller than `scale` says if they wouldn't fit otherwise.
pub fn Shape.placed(color: Color, lines: [List<Point>], middle: Point, scale: F64) -> Shape {
  area = Area.around(lines.flat_map(line => line))
  fitting = min(scale, largest_scale(area, drawable))
  half = area.extent() * (fitting / 2.0)
  center = middle.max(drawable.low + half).min(drawable.high - half)
  Shape {
    color,
    lines: lines.map(
      line => Line(line.map(point => on_wall(center + (point - area.middle()) * fitting)))
    ),
  }
}

pub fn largest_scale(area: Area, room: Area) -> F64 {
  min(room.extent().x / area.extent().x, room.extent().y / area.extent().y)
}

pub fn Shape.area(self) -> Area { Area.around(@lines.flat_map(line => line)) }

pub fn Shape.moved(self, offset: Point) -> Shape {
  claim result.has_own_tube == @has_own_tube

  @placed_again(@area().middle() + offset, 1.0)
}

pub fn Shape.scaled(self, factor: F64) -> Shape {
  claim result.has_own_tube == @has_own_tube

  if factor < 1.0 and @area().extent().length() * factor < smallest_size { return self }
  @placed_again(@area().middle(), factor)
}

fn Shape.placed_again(self, middle: Point, scale: F64) -> Shape {
  Shape { ..Shape.placed(@color, @lines, middle, scale), has_own_tube: @has_own_tube }
}

pub fn Shape.ink(self) -> F64 { @lines.sum(line => length_of(line)) }
