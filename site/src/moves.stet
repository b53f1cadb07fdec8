// A page that's busy hears only the last of the pointer's moves, which carries the others with it.
import browser
import vectors { vec2 }
import ./rules/pose { Point }

// How far a move was from the event that carried it, in pixels and in milliseconds.
pub data Merged { offset: Point = vec2(0.0, 0.0), delay: F64 = 0.0 }

// Each move that this event stands for, in order. That's just its own if the browser doesn't say,
// as on a page that isn't served securely.
pub fn merged_moves(handle: EventHandle) -> List<Merged> {
  event = browser.event_of(handle)?.as<browser.PointerEvent>() else return [Merged {}]
  moves = event.get_coalesced_events() catch _ { return [Merged {}] }
  if moves.is_empty() { return [Merged {}] }
  moves.map(move => Merged {
    offset: vec2(move.client_x - event.client_x, move.client_y - event.client_y),
    delay: move.time_stamp - event.time_stamp,
  })
}
