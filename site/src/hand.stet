// What the person is doing to the drawing. A gesture changes nothing until it's finished, so one
// that's interrupted can just be forgotten.
import ./drawing/drawing { Drawing }
import ./drawing/pen { extend_stroke, finish_stroke }
import ./drawing/shape { Shape }
import ./drawing/wall { on_wall }
import ./rules/color { Color }
import ./rules/pose { Point }
import ./studio

pub type Gesture = idle | writing(List<Point>)

pub var color = Color.pink
pub var gesture = Gesture.idle

pub fn choose_color(chosen: Color) { @color = chosen }

pub fn press(point: Point) { @gesture = :writing([on_wall(point)]) }

pub fn drag(point: Point, is_straight: Bool) {
  if edit @gesture is :writing(points) {
    if is_straight { points.truncate(1) }
    extend_stroke(edit points, on_wall(point))
  }
}

pub fn release() {
  if @gesture is :writing(points) {
    studio.add(Shape { color: @color, lines: [finish_stroke(points)] })
  }

  cancel()
}

pub fn cancel() { @gesture = :idle }

pub fn undo() {
  cancel()
  studio.undo()
}

pub fn redo() {
  cancel()
  studio.redo()
}

pub fn start_from(drawing: Drawing) {
  cancel()
  studio.change_to(drawing)
}
