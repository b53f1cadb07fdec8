// The controls for drawing.
import icons { Icon }
import ./hand { Tool }
import ./rules/color { Color }

const size_step = 1.15

pub view Toolbox() {
  <section aria-label="Drawing">
    <Tools/>
    <Colors/>
  </section>
}

view Tools() {
  <div class="tools">
    <div class="segmented" role="group" aria-label="Tool">
      for tool in Tool.all {
        <button aria-pressed={hand.tool == tool} on.click={hand.choose_tool(tool)}>
          match tool {
            :pen => <Icon name={icons.pen_line}/>
            :mover => <Icon name={icons.move}/>
            :eraser => <Icon name={icons.eraser}/>
          }
          {tool.label}
        </button>
      }
    </div>
    <div class="tool-options">
      if hand.selected is none {
        <small class="muted">{hint(hand.tool)}</small>
      } else {
        <button class="small" on.click={hand.scale_selected(1.0 / size_step)}>"Smaller"</button>
        <button class="small" on.click={hand.scale_selected(size_step)}>"Larger"</button>
        <button class="small" on.click={hand.delete_selected()}>"Delete"</button>
      }
    </div>
  </div>
}

table hint(tool: Tool) -> Str {
  :pen    => "Write large, and lift the pen between letters. Hold Shift for a straight line."
  :mover  => "Drag a stroke, a word or a picture. Once it's picked, you can resize or recolor it."
  :eraser => "Rub across the strokes to take away."
}

view Colors() {
  <fieldset class="colors">
    <legend>"Color " <span class="muted">{hand.color.label}</span></legend>
    for color in Color.all {
      <button
        class="plain swatch"
        style.color={color.glow}
        aria-label={color.label}
        aria-pressed={hand.color == color}
        on.click={hand.choose_color(color)}
      ></button>
    }
  </fieldset>
}
