// The keyboard's shortcuts.
import vectors { vec2 }
import widgets/shortcuts { Command }
import ./hand { Tool }
import ./viewing { View }

pub type Action =
  | undo
  | redo
  | use(Tool)
  | look(View)
  | pick_next
  | nudge(F64, F64)
  | delete
  | let_go

pub const commands: List<Command<Action>> = [
  Command { id: :undo, label: "Undo", keys: "mod+z" },
  Command { id: :redo, label: "Redo", keys: "mod+shift+z" },
  Command { id: :use(:pen), label: "Write", keys: "w" },
  Command { id: :use(:mover), label: "Move", keys: "m" },
  Command { id: :use(:eraser), label: "Erase", keys: "e" },
  Command { id: :look(:night), label: "Night", keys: "1" },
  Command { id: :look(:daylight), label: "Daylight", keys: "2" },
  Command { id: :look(:pattern), label: "Pattern", keys: "3" },
  Command { id: :pick_next, label: "Pick the next shape", keys: "n" },
  Command { id: :nudge(-1.0, 0.0), label: "Nudge it left", keys: "shift+left" },
  Command { id: :nudge(1.0, 0.0), label: "Nudge it right", keys: "shift+right" },
  Command { id: :nudge(0.0, -1.0), label: "Nudge it up", keys: "shift+up" },
  Command { id: :nudge(0.0, 1.0), label: "Nudge it down", keys: "shift+down" },
  Command { id: :delete, label: "Delete it", keys: "backspace" },
  Command { id: :let_go, label: "Let go, or drop the stroke in hand", keys: "escape" },
]

// These work too, but would only repeat themselves in the list that's shown.
pub const other_keys: List<Command<Action>> = [
  Command { id: :redo, label: "Redo", keys: "mod+y" },
  Command { id: :delete, label: "Delete it", keys: "delete" },
]

const nudge_millimeters = 20.0

pub fn run_command(chosen: Action) {
  match chosen {
    :undo => hand.undo()
    :redo => hand.redo()
    :use(tool) => hand.choose_tool(tool)
    :look(shown) => viewing.show(shown)
    :pick_next => {
      hand.pick_next()

      // A tab or a menu that kept the focus would take the arrow keys for itself.
      Window.focus("stage")
    }
    :nudge(x, y) => hand.move_selected(vec2(x, y) * nudge_millimeters)
    :delete => hand.delete_selected()
    :let_go => hand.let_go()
  }
}
