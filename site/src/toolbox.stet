// The controls for drawing.
import icons { Icon }
import ./drawing/lettering { write }
import ./drawing/stamps { Stamp }
import ./drawing/wall { Area }
import ./hand { Tool }
import ./rules/color { Color }
import ./scene/glasswork { path_along }

const size_step = 1.15

// More letters than this would be too small to bend.
const most_letters = 18

pub view Toolbox() {
  <section aria-label="Drawing">
    <Tools/>
    <Colors/>
    <Words/>
    <Stamps/>
  </section>
}

view Tools() {
  <div class="tools">
    <div class="segmented" role="group" aria-label="Tool">
      for tool in Tool.all {
        <button aria-pressed={hand.tool == tool} on.click={hand.choose_tool(tool)}>
          match tool {
            :pen => <Icon name={icons.pen_line}/>
            :mover => <Icon name={icons.move}/>
            :eraser => <Icon name={icons.eraser}/>
          }
          {tool.label}
        </button>
      }
    </div>
    <div class="tool-options">
      if hand.selected is some(shape) {
        <button class="small" on.click={hand.scale_selected(1.0 / size_step)}>"Smaller"</button>
        <button class="small" on.click={hand.scale_selected(size_step)}>"Larger"</button>
        <button class="small" on.click={hand.delete_selected()}>"Delete"</button>
        <button class="small" aria-pressed={shape.has_own_tube} on.click={hand.toggle_own_tube()}>
          "Own tube"
        </button>
      } else {
        <small class="muted">{hint(hand.tool)}</small>
      }
    </div>
  </div>
}

table hint(tool: Tool) -> Str {
  :pen    => "Write large, and lift the pen between letters. Hold Shift for a straight line."
  :mover  => "Drag a stroke, a word or a picture. Once it's picked, you can resize or recolor it."
  :eraser => "Rub across the strokes to take away."
}

view Colors() {
  <fieldset class="colors">
    <legend>"Color " <span class="muted">{hand.color.label}</span></legend>
    for color in Color.all {
      <button
        class="plain swatch"
        style.color={color.glow}
        aria-label={color.label}
        aria-pressed={hand.color == color}
        on.click={hand.choose_color(color)}
      ></button>
    }
  </fieldset>
}

view Words() {
  var words = ""
  var problem: Text? = none

  fn add() {
    if @words.is_blank() { return }
    lines = write(@words.trim()) catch unknown {
      @problem = "There's no “{unknown.letter}” in this alphabet, but you could draw one."
      return
    }

    if hand.place(lines) { @words = "" }
  }

  <form class="words" on.submit={add()} on.input={@problem = none}>
    <label>
      "Or type some words"
      <input
        placeholder="Rosie's Diner"
        maxlength={most_letters}
        autocomplete="off"
        value={edit @words}
      />
    </label>
    <button disabled={@words.is_blank()}>"Add"</button>
    if @problem is some(message) { <small class="danger" role="alert">{message}</small> }
  </form>
}

view Stamps() {
  <fieldset class="stamps">
    <legend>"Add a picture"</legend>
    for stamp in Stamp.all {
      lines = stamp.lines()
      area = Area.around(lines.flat_map(line => line)).grown(6.0)
      <button aria-label="Add {stamp.name}" on.click={hand.place(stamp.lines())}>
        <svg viewBox={area.view_box()} aria-hidden="true">
          <path d={path_along(lines)} stroke={hand.color.glow}/>
        </svg>
      </button>
    }
  </fieldset>
}
