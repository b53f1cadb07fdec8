// Reads the outlines of the page's own letters and pictures. They're written as SVG paths are, with
// just M, L and C, and with a space between words. Their y goes upward from a baseline.
import vectors { vec2 }
import ../rules/pose { Point }

const points_per_curve = 24

pub fn read_outline(outline: Str) -> List<List<Point>> {
  var lines = List<List<Point>>()
  for part in outline.split('M') {
    if not part.is_blank() { lines.push(read_line(part)) }
  }

  lines
}

fn read_line(text: Str) -> List<Point> {
  var line = List<Point>()
  for command in text.replace("C", "L").split('L') {
    match read_points(command) {
      [point] => line.push(point)
      [pull, push, end] => line.extend(curve(line[line.size - 1], pull, push, end))
      else => panic("an outline's command has one point or three")
    }
  }

  line
}

fn read_points(text: Str) -> List<Point> {
  numbers =
    text.words().list().map(word => word.to_float() else panic("an outline has a bad number"))
  List.filled_by(numbers.size / 2, i => vec2(numbers[2 * i], -numbers[2 * i + 1]))
}

// The points of a cubic Bézier curve, apart from its start.
fn curve(start: Point, pull: Point, push: Point, end: Point) -> List<Point> {
  List.filled_by(points_per_curve, i => {
    t = F64(i + 1) / F64(points_per_curve)
    middle = pull.mix(push, t)
    start.mix(pull, t).mix(middle, t).mix(middle.mix(push.mix(end, t), t), t)
  })
}

expect read_outline("M0 0 L10 5 M3 4") == [[vec2(0.0, 0.0), vec2(10.0, -5.0)], [vec2(3.0, -4.0)]]
expect read_outline("M0 0 C0 8 8 8 8 0")[0][12] == vec2(4.0, -6.0)
