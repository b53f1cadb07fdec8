// The sign that's being worked on. It's saved at each change, and its drawing has a history.
import json { Json }
import storage
import extra/undo { History }
import widgets/toasts
import ./drawing/bent as bending { Bent }
import ./drawing/drawing { Drawing }
import ./drawing/examples { Example }
import ./drawing/shape { Shape }
import ./rules/backwork { LostLink }
import ./rules/clash { clashes_in }
import ./rules/cover { count_covers }
import ./rules/glass { Glass }
import ./rules/limits { LengthLimit, Limits }
import ./rules/piece { Stroke }
import ./rules/rings { rings_around }
import ./rules/sign { make_tubes }
import ./rules/tube { Tube }

// `kept` is the last sign of the person's own that was replaced. It's saved in one write with the
// drawing that took its place, so a failed save can't lose it.
data Saved { drawing: Drawing, limits: Limits = Limits {}, kept: Drawing? = none }
Saved is Json

// A drawing, and whether the step that led to it replaced the whole sign. Undoing or redoing such a
// step replaces a sign too.
data Version { drawing: Drawing, is_replacement: Bool = false }

var history = History<Version>.new(max_steps: 200)

// The drawing as this tab last saved it, which is where its history leads.
var last_saved = Version { drawing: Drawing {} }

live saved = storage.slot(
  "sign",
  Saved { drawing: Example.bar.drawing() },
  on.outside_change: drop_stale_history(),
)

pub live drawing = @saved.value.drawing
pub live limits = @saved.value.limits
pub live can_bring_back = @saved.value.kept is not none
pub live can_undo = @history.can_undo()
pub live can_redo = @history.can_redo()

// Easing is the slow part, so it has its own value, which doesn't follow the length limit.
pub live glass = @limits.glass
pub live bent = Bent(@drawing.pen_lines(), @drawing.eased(@glass))
live linked = link_up(@bent.strokes, @limits)
pub live tubes = @linked else []
pub live has_lost_link = @linked is none
pub live rings = rings_around(clashes_in(@tubes))
pub live is_covered = count_covers(@tubes) > 0

// The pen's lines that get no glass.
pub live unbent = if @has_lost_link { @drawing.lines() } else { @bent.unbent }

fn link_up(strokes: [Stroke], chosen: Limits) -> List<Tube>? {
  make_tubes(strokes, chosen) catch LostLink(_) { return none }
}

// Changes the drawing, as one step to undo. Returns false if that's too much for the wall. It
// starts from what's saved, since this tab may not yet have heard of another's change.
pub fn change(changed: fn(Drawing) -> Drawing) -> ignorable Bool {
  @saved.read_again()
  next = changed(@drawing)
  if next.is_too_full() {
    toasts.show(
      "That's more glass than this wall can take. Erase something to make room.",
      kind: :warning,
    )
    return false
  }

  step_to(Version { drawing: next })
  true
}

// Replaces the whole sign, as one step to undo.
pub fn start_from(next: Drawing) {
  @saved.read_again()
  step_to(Version { drawing: next, is_replacement: true })
}

pub fn bring_back() {
  @saved.read_again()
  if @saved.value.kept is some(kept) { start_from(kept) }
}

fn step_to(next: Version) {
  if next.drawing == @drawing { return }
  @history.record(Version { ..@last_saved, drawing: @drawing })
  save(next, next.is_replacement)
}

pub fn add(shape: Shape) -> ignorable Bool {
  change(newest => Drawing { shapes: newest.shapes + [shape] })
}

pub fn undo() {
  @saved.read_again()
  var restored = copy @last_saved
  if @history.undo(edit restored) { save(restored, @last_saved.is_replacement) }
}

pub fn redo() {
  @saved.read_again()
  var restored = copy @last_saved
  if @history.redo(edit restored) { save(restored, restored.is_replacement) }
}

pub fn set_glass(chosen: Glass) { @saved.change(it => it.limits.glass = chosen) }

pub fn set_length_limit(limit: LengthLimit) { @saved.change(it => it.limits.length = limit) }

fn save(next: Version, is_replacing: Bool) {
  @last_saved = next
  @saved.change(it => {
    if is_replacing and is_worth_keeping(it.drawing) { it.kept = copy it.drawing }
    it.drawing = copy next.drawing
  })
}

// An empty wall or an unchanged example isn't the person's work.
fn is_worth_keeping(sign: Drawing) -> Bool {
  not sign.shapes.is_empty() and Example.all.all(example => example.drawing() != sign)
}

// Undoing past another tab's change to the drawing would erase it.
fn drop_stale_history() {
  if @drawing != @last_saved.drawing { @history.clear() }
}
