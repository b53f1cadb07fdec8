// Finds room on the wall for a typed word or a ready-made picture.
import vectors { vec2 }
import ../rules/color { Color }
import ../rules/line { respaced }
import ../rules/pose { Point }
import ./drawing { Drawing }
import ./shape { Shape, largest_scale }
import ./wall { Area, drawable }

// These are in millimeters for each unit of an outline. Much smaller, and letters lose their
// shapes.
const scales = [3.4, 2.9, 2.4, 2.0, 1.6]

const clearance = 30.0
const search_step = 40.0

// Makes it as large as it can be in a clear place. If there's none, it goes over the middle.
pub fn find_room(drawing: Drawing, lines: [List<Point>], color: Color) -> Shape {
  area = Area.around(lines.flat_map(line => line))
  taken = drawing.lines().flat_map(line => respaced(line, clearance))
  middles = places_from_middle()
  for wanted in scales {
    scale = min(wanted, largest_scale(area, drawable.grown(-clearance)))
    half = area.extent() * (scale / 2.0)
    for middle in middles {
      room = Area { low: middle - half, high: middle + half }
      if is_clear(room, taken) { return Shape.placed(color, lines, middle, scale) }
    }
  }

  Shape.placed(color, lines, drawable.middle(), scales[scales.size / 2])
}

fn is_clear(area: Area, taken: [Point]) -> Bool {
  around = area.grown(clearance)
  drawable.has(area.low) and drawable.has(area.high) and not taken.any(point => around.has(point))
}

// Going up or down counts for less than going sideways, and down for least, as in lines of writing.
fn places_from_middle() -> List<Point> {
  var offsets = List<Point>()
  for row in -10..=10 {
    for column in -18..=18 { offsets.push(vec2(F64(column), F64(row)) * search_step) }
  }

  offsets.sort_by(
    offset => (3.0 * offset.x.abs() + offset.y.abs() - 0.1 * offset.y).to_int_clamped()
  )
  offsets.map(offset => drawable.middle() + offset)
}
