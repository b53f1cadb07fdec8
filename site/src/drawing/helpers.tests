import vectors { vec2 }
import ../rules/pose { Point }
import ./drawing { Drawing }
import ./lettering { write }
import ./placing { find_room }
import ./wall { Area, on_wall }

// A word as it's typed on an empty wall, but shrunk, and in one stroke that leaves out its dots.
pub fn joined_up(word: Str, scale: F64) -> List<Point> {
  find_room(Drawing {}, write(word), :pink).lines
    .filter(line => Area.around(line).extent().length() > 20.0)
    .flat_map(line => line.map(point => on_wall(vec2(800.0, 450.0).mix(point, scale))))
}
