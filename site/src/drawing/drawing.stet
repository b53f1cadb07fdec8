// What the person has drawn, before any of it is bent.
import json { Json }
import ../rules/color { Color }
import ../rules/ease { Astray, ease }
import ../rules/glass { Glass }
import ../rules/group { Group }
import ../rules/piece { Stroke }
import ../rules/run { too_much_glass }
import ./shape { Line, Shape }

// These keep the page quick. The ink is in millimeters.
pub const most_strokes = 150
pub const most_ink = 50_000.0

pub data Drawing { shapes: List<Shape> = [] }
pub Drawing is Json

pub fn Drawing.lines(self) -> List<Line> { @shapes.flat_map(shape => shape.lines) }

pub fn Drawing.is_too_full(self) -> Bool {
  @shapes.sum(shape => shape.lines.size) > most_strokes
    or @shapes.sum(shape => shape.ink()) > most_ink
}

// Each of the pen's lines, with the color of the shape that it's in. That shape is the line's owner
// if it has its own tube.
spec fn grouped_lines(shapes: [Shape]) -> [(Group, Line)] {
  shape = shapes.last() else return []
  index = Size(shapes.size - 1)
  group = Group { color: shape.color, owner: if shape.has_own_tube { index } else { none } }
  grouped_lines(shapes[..index]) + shape.lines.map(line => (group, line))
}

// Whether each line has a stroke, which has its group and keeps to it, unless that line's own glass
// fails its measure.
spec fn are_bent_from(strokes: [Stroke?], lines: [(Group, Line)], glass: Glass) -> Bool {
  strokes.size == lines.size and every i, (group, line) in lines {
    if strokes[i] is some(stroke) {
      stroke.group == group and stroke.curve.is_true_to(line)
    } else {
      ease(line, glass) fails _
    }
  }
}

pub fn Drawing.eased(self, glass: Glass) -> List<Stroke?> {
  claim are_bent_from(result, grouped_lines(@shapes), glass)
  claim every found in result {
    if found is some(stroke) { stroke.curve.run.glass == glass }
  }

  claim terminates
  claim never panics except [too_much_glass]

  var strokes = List<Stroke?>()
  for index, shape in @shapes {
    invariant are_bent_from(strokes, grouped_lines(@shapes[..index]), glass)

    group = Group { color: shape.color, owner: if shape.has_own_tube { index } else { none } }
    strokes.append(strokes_of(shape.lines, group, glass))
  }

  strokes
}

fn strokes_of(lines: [Line], group: Group, glass: Glass) -> List<Stroke?> {
  claim are_bent_from(result, lines.map(line => (group, line)), glass)
  claim every found in result {
    if found is some(stroke) { stroke.curve.run.glass == glass }
  }

  lines.map(line => stroke_of(line, group, glass))
}

fn stroke_of(line: Line, group: Group, glass: Glass) -> Stroke? {
  curve = ease(line, glass) catch Astray(_) { return none }
  Stroke { group, curve }
}

// A shape, and its index when it was picked. The index tells it from an exact copy, and the shape
// finds it again if another tab has changed the drawing.
pub data Pick { index: Size, shape: Shape }

pub fn Drawing.index_of(self, pick: Pick) -> Size? {
  claim if result is some(index) {
    @shapes.get(index) == pick.shape
  } else {
    not @shapes.has(pick.shape)
  }

  claim if @shapes.get(pick.index) == pick.shape { result == pick.index }

  if @shapes.get(pick.index) == pick.shape { return pick.index }
  @shapes.find_last_where(shape => shape == pick.shape)
}

// Puts the shapes in place of the picked one, unless that has gone.
pub fn Drawing.replacing(self, pick: Pick, shapes: [Shape]) -> Drawing {
  index = @index_of(pick) else return self
  Drawing { shapes: @shapes[..index] + shapes + @shapes[index + 1..] }
}

// One of the pen's lines. `index` is its place among all of the drawing's, and `shape` is the index
// of the shape that it's in.
pub data PenLine { index: Size, shape: Size, color: Color, has_own_tube: Bool, line: Line }

// As with a pick, the index tells a line from an exact copy, and the rest finds it again if another
// tab has changed the drawing.
pub fn PenLine.is_same_as(self, other: PenLine) -> Bool {
  @index == other.index and @is_like(other)
}

fn PenLine.is_like(self, other: PenLine) -> Bool {
  @color == other.color and @has_own_tube == other.has_own_tube and @line == other.line
}

pub fn Drawing.pen_lines(self) -> List<PenLine> {
  var pen_lines = List<PenLine>()
  for shape_index, shape in @shapes {
    for line in shape.lines {
      pen_lines.push(PenLine {
        index: pen_lines.size,
        shape: shape_index,
        color: shape.color,
        has_own_tube: shape.has_own_tube,
        line,
      })
    }
  }

  pen_lines
}

// Takes away each of the lines, unless that has already gone.
pub fn Drawing.without(self, erased: [PenLine]) -> Drawing {
  var left = @pen_lines()
  for gone in erased {
    found =
      left.find_where(it => it.is_same_as(gone)) else left.find_last_where(it => it.is_like(gone))
    if found is some(at) { left.remove(at) }
  }

  var shapes = List<Shape>()
  for index, shape in @shapes {
    lines = left.filter(it => it.shape == index).map(it => it.line)
    if not lines.is_empty() { shapes.push(Shape { ..shape, lines }) }
  }

  Drawing { shapes }
}
