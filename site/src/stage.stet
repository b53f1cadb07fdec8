// The wall, and the clear sheet over it that follows the pointer. They're separate pictures, so
// that the browser needn't blur all the light again each time the pen moves.
import vectors { vec2 }
import ./drawing/grip { reach }
import ./drawing/shape { Shape }
import ./hand
import ./moves { merged_moves }
import ./rules/color { Color }
import ./rules/pose { Point }
import ./scene/glasswork { path_along }
import ./scene/scene { Scene }
import ./studio
import ./viewing

pub view Stage() {
  <div id="stage" class="stage" tabindex="-1">
    <Scene/>
    if studio.drawing.shapes.is_empty() and hand.gesture is :idle {
      <p class="invitation">"Write your name here"</p>
    }
    <Sheet/>
  </div>
}

view Sheet() {
  // Only the pointer that began a gesture carries it on, so a resting palm can't join in. The palm
  // may land first, so a touch gives way to a pen or a mouse.
  var pointer = 0
  var is_touch = false

  fn press(event: PointerEvent) {
    is_free = hand.gesture is :idle or event.id == @pointer or (@is_touch and not event.touch)
    if event.button != 0 or not is_free { return }
    @pointer = event.id
    @is_touch = event.touch
    hand.press(point_of(event))
  }

  fn follow(event: PointerEvent) {
    if event.id != @pointer or hand.gesture is :idle { return }
    for move in merged_moves(event.handle) {
      hand.drag(point_of(event, move.offset), event.time_stamp + move.delay, event.shift)
    }
  }

  fn lift(event: PointerEvent) {
    follow(event)
    if event.id == @pointer { hand.release() }
  }

  <svg
    class="sheet with-{hand.tool.name}"
    viewBox={viewing.picture.view_box()}
    aria-hidden="true"
    on.pointerdown={press(event)}
    on.pointermove={follow(event)}
    on.pointerup={lift(event)}
    on.pointercancel={if event.id == @pointer { hand.cancel() }}
  >
    <Preview/>
  </svg>
}

view Preview() {
  match hand.gesture {
    :idle => if hand.selected is some(shape) { <Frame shape={shape}/> }
    :writing(trail) => <Ink lines={[trail.points]} color={hand.color}/>
    :moving(from, to) => if hand.selected is some(shape) {
      moved = shape.moved(to - from)
      <Ink lines={moved.lines} color={moved.color}/>
      <Frame shape={moved}/>
    }
    :erasing(at, erased) => {
      <path class="erased" d={path_along(erased.map(pen_line => pen_line.line))}/>
      <circle class="frame" cx={at.x} cy={at.y} r={reach}/>
    }
  }
}

view Ink(lines: List<List<Point>>, color: Color) {
  <path d={path_along(lines)} stroke={color.glow} stroke-width="12" opacity="0.6"/>
  <path class="pen" d={path_along(lines)} stroke={color.core} stroke-width="4"/>
}

view Frame(shape: Shape) {
  live area = shape.area().grown(reach)

  <rect
    class="frame"
    x={@area.low.x}
    y={@area.low.y}
    width={@area.extent().x}
    height={@area.extent().y}
    rx="12"
  />
}

// The place on the wall that's this many pixels from the event's.
fn point_of(event: PointerEvent, offset: Point = vec2(0.0, 0.0)) -> Point {
  viewing.picture.low
    + (vec2(event.x, event.y) + offset) * (viewing.picture.extent().x / event.width)
}
