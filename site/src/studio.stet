// The sign that's being worked on. It's saved at each change, and its drawing has a history.
import json { Json }
import storage
import extra/undo { History }
import widgets/toasts
import ./drawing/drawing { Drawing }
import ./drawing/examples { Example }
import ./drawing/shape { Shape }
import ./rules/glass { Glass }
import ./rules/limits { LengthLimit, Limits }
import ./rules/sign { make_tubes }

data Saved { drawing: Drawing, limits: Limits = Limits {} }
Saved is Json

var history = History<Drawing>.new(max_steps: 200)

// The drawing as this tab last saved it, which is where its history leads.
var last_saved = Drawing {}

live saved = storage.slot(
  "sign",
  Saved { drawing: Example.bar.drawing() },
  on.outside_change: drop_stale_history(),
)

pub live drawing = @saved.value.drawing
pub live limits = @saved.value.limits
pub live can_undo = @history.can_undo()
pub live can_redo = @history.can_redo()

// Easing is the slow part, so it has its own value, which doesn't follow the length limit.
pub live glass = @limits.glass
live strokes = @drawing.eased(@glass)
pub live tubes = make_tubes(@strokes, @limits)

// Changes the drawing, as one step to undo. Returns false if that's too much for the wall. It
// starts from what's saved, since this tab may not yet have heard of another's change.
pub fn change(changed: fn(Drawing) -> Drawing) -> ignorable Bool {
  @saved.read_again()
  next = changed(@drawing)
  if next.is_too_full() {
    toasts.show(
      "That's more glass than this wall can take. Erase something to make room.",
      kind: :warning,
    )
    return false
  }

  if next != @drawing {
    @history.record(@drawing)
    save(next)
  }

  true
}

pub fn add(shape: Shape) -> ignorable Bool {
  change(newest => Drawing { shapes: newest.shapes + [shape] })
}

pub fn undo() {
  @saved.read_again()
  var restored = copy @drawing
  if @history.undo(edit restored) { save(restored) }
}

pub fn redo() {
  @saved.read_again()
  var restored = copy @drawing
  if @history.redo(edit restored) { save(restored) }
}

pub fn set_glass(chosen: Glass) { @saved.change(it => it.limits.glass = chosen) }

pub fn set_length_limit(limit: LengthLimit) { @saved.change(it => it.limits.length = limit) }

fn save(next: Drawing) {
  @last_saved = next
  @saved.change(it => it.drawing = copy next)
}

// Undoing past another tab's change to the drawing would erase it.
fn drop_stale_history() {
  if @drawing != @last_saved { @history.clear() }
}
