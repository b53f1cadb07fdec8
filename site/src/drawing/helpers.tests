import vectors { vec2 }
import ../rules/color { Color }
import ../rules/glass { Glass }
import ../rules/helpers { points }
import ../rules/piece { Stroke }
import ../rules/pose { Point }
import ./drawing { Drawing }
import ./lettering { write }
import ./pen { finish_stroke }
import ./placing { find_room }
import ./shape { Line, Shape }
import ./wall { Area, on_wall }

// Words as they're set on an empty wall.
pub fn typed(words: Str) -> Drawing {
  Drawing { shapes: [find_room(Drawing {}, write(words), :pink)] }
}

// A word as it's typed on an empty wall, but shrunk, and in one stroke that leaves out its dots.
pub fn joined_up(word: Str, scale: F64) -> List<Point> {
  typed(word)
    .lines()
    .filter(line => Area.around(line).extent().length() > 20.0)
    .flat_map(line => line.map(point => on_wall(vec2(800.0, 450.0).mix(point, scale))))
}

pub fn all_eased(drawing: Drawing, glass: Glass) -> List<Stroke> {
  drawing.eased(glass).map(stroke => stroke else panic("a stroke failed its measure"))
}

// A shape of one stroke, as the pen draws it through these places.
pub fn drawn(color: Color, places: [(Int, Int)]) -> Shape {
  Shape { color, lines: [finish_stroke(points(places))] }
}

// A level stroke that's 300 mm long, at this height.
pub fn bar_at(y: Int, color: Color) -> Shape {
  Shape { color, lines: [Line(points([(200, y), (500, y)]))] }
}
