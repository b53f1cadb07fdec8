// The sign that's being worked on. It's saved at each change, and its drawing has a history.
import json { Json }
import storage
import extra/undo { History }
import widgets/toasts
import ./drawing/drawing { Drawing }
import ./drawing/examples { Example }
import ./drawing/shape { Shape }
import ./rules/glass { Glass }
import ./rules/limits { LengthLimit, Limits }
import ./rules/sign { make_tubes }

data Saved { drawing: Drawing, limits: Limits = Limits {} }
Saved is Json

var history = History<Drawing>.new(max_steps: 200)

// Undoing past another tab's change would erase it.
live saved = storage.slot(
  "sign",
  Saved { drawing: Example.bar.drawing() },
  on.outside_change: @history.clear(),
)

pub live drawing = @saved.value.drawing
pub live limits = @saved.value.limits
pub live can_undo = @history.can_undo()
pub live can_redo = @history.can_redo()

// Easing is the slow part, so it has its own value, which doesn't follow the length limit.
pub live glass = @limits.glass
live strokes = @drawing.eased(@glass)
pub live tubes = make_tubes(@strokes, @limits)

// Makes this the drawing, as one step to undo. Returns false if it's too much for the wall.
pub fn change_to(next: Drawing) -> ignorable Bool {
  if next.is_too_full() {
    toasts.show(
      "That's more glass than this wall can take. Erase something to make room.",
      kind: :warning,
    )
    return false
  }

  if next != @drawing {
    @history.record(@drawing)
    save(next)
  }

  true
}

pub fn add(shape: Shape) -> ignorable Bool {
  change_to(Drawing { shapes: @drawing.shapes + [shape] })
}

pub fn undo() {
  var restored = copy @drawing
  if @history.undo(edit restored) { save(restored) }
}

pub fn redo() {
  var restored = copy @drawing
  if @history.redo(edit restored) { save(restored) }
}

pub fn set_glass(chosen: Glass) { @saved.change(it => it.limits.glass = chosen) }

pub fn set_length_limit(limit: LengthLimit) { @saved.change(it => it.limits.length = limit) }

fn save(next: Drawing) { @saved.change(it => it.drawing = copy next) }
