// A page that's busy hears only the last of the pointer's moves, which carries the others with it.
import browser
import vectors { vec2 }
import ./rules/pose { Point }

// Each place that this event stands for, in order, in pixels from the corner of the window. It's
// none if the browser doesn't say, as on a page that isn't served securely.
pub fn merged_moves(handle: EventHandle) -> List<Point>? {
  event = try browser.event_of(handle)?.as<browser.PointerEvent>()
  moves = event.get_coalesced_events() catch _ { return none }
  if moves.is_empty() { return none }
  moves.map(move => vec2(move.client_x, move.client_y))
}
