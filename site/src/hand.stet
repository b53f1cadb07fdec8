// What the person is doing to the drawing. A gesture changes nothing until it's finished, so one
// that's interrupted can just be forgotten.
import ./drawing/drawing { Drawing, PenLine, Pick }
import ./drawing/grip { lines_between, shape_at }
import ./drawing/pen { Trail, finish_stroke }
import ./drawing/placing { find_room }
import ./drawing/shape { Shape }
import ./drawing/wall { on_wall }
import ./rules/color { Color }
import ./rules/pose { Point }
import ./studio
import ./viewing

pub table Tool | label: Str {
  pen          | "Write"
  mover        | "Move"
  eraser       | "Erase"
}

pub type Gesture =
  | idle
  | writing(trail: Trail)
  | moving(from: Point, to: Point)
  | erasing(last: Point, erased: List<PenLine>)

// A press that moves less than this many millimeters only picks a shape.
const least_drag = 6.0

pub var tool = Tool.pen
pub var color = Color.pink
pub var gesture = Gesture.idle

var picked: Pick? = none

live selected_index = @picked.map(pick => studio.drawing.index_of(pick)) else none

pub live selected = if @selected_index is none { none } else { @picked?.shape }

pub fn choose_tool(chosen: Tool) {
  let_go()
  @tool = chosen
}

pub fn choose_color(chosen: Color) {
  @color = chosen
  if @selected is some(shape) { replace_selected(Shape { ..shape, color: chosen }) }
}

pub fn press(point: Point) {
  match @tool {
    :pen => @gesture = :writing(Trail(on_wall(point)))
    :eraser => @gesture = :erasing(point, lines_between(viewing.grips, point, point))
    :mover => {
      select(shape_at(viewing.grips, point))
      @gesture = :moving(point, point)
    }
  }
}

pub fn drag(point: Point, time: F64, is_straight: Bool) {
  match edit @gesture {
    :idle => {}
    :writing(trail) => if is_straight {
      trail.go_straight(on_wall(point), time)
    } else {
      trail.go_freehand(on_wall(point))
    }
    :moving(_, to) => to = point
    :erasing(last, erased) => {
      for touched in lines_between(viewing.grips, last, point) {
        if not erased.any(earlier => earlier.is_same_as(touched)) { erased.push(touched) }
      }

      last = point
    }
  }
}

pub fn end_straight(time: F64) {
  if edit @gesture is :writing(trail) { trail.end_straight(time) }
}

pub fn release() {
  match @gesture {
    :idle => {}
    :writing(trail) => studio.add(Shape { color: @color, lines: [finish_stroke(trail.points)] })
    :moving(from, to) => if (to - from).length() >= least_drag { move_selected(to - from) }
    :erasing(_, erased) => studio.change(drawing => drawing.without(erased))
  }

  cancel()
}

pub fn cancel() { @gesture = :idle }

pub fn let_go() {
  cancel()
  @picked = none
}

pub fn pick_next() {
  count = studio.drawing.shapes.size
  if count == 0 { return }
  next = ((@selected_index else count - 1) + 1) % count
  choose_tool(:mover)
  select(next)
}

fn select(index: Size?) {
  @picked = index.map(at => Pick { index: at, shape: studio.drawing.shapes[at] })
  if @picked is some(pick) { @color = pick.shape.color }
}

pub fn move_selected(offset: Point) {
  if @selected is some(shape) { replace_selected(shape.moved(offset)) }
}

pub fn scale_selected(factor: F64) {
  if @selected is some(shape) { replace_selected(shape.scaled(factor)) }
}

pub fn toggle_own_tube() {
  shape = @selected else return
  replace_selected(Shape { ..shape, has_own_tube: not shape.has_own_tube })
}

pub fn delete_selected() {
  pick = @picked else return
  studio.change(drawing => drawing.replacing(pick, []))
  let_go()
}

fn replace_selected(shape: Shape) {
  pick = @picked else return
  if studio.change(drawing => drawing.replacing(pick, [shape])) { @picked = Pick { ..pick, shape } }
}

// Adds a word or a picture wherever there's room. Returns false if the wall is full.
pub fn place(lines: [List<Point>]) -> ignorable Bool {
  let_go()
  studio.add(find_room(studio.drawing, lines, @color))
}

pub fn undo() {
  let_go()
  studio.undo()
}

pub fn redo() {
  let_go()
  studio.redo()
}

pub fn start_from(drawing: Drawing) {
  let_go()
  studio.start_from(drawing)
}

pub fn bring_back() {
  let_go()
  studio.bring_back()
}
