// The controls for drawing.
import ./hand
import ./rules/color { Color }

pub view Toolbox() {
  <section aria-label="Drawing">
    <Colors/>
  </section>
}

view Colors() {
  <fieldset class="colors">
    <legend>"Color " <span class="muted">{hand.color.label}</span></legend>
    for color in Color.all {
      <button
        class="plain swatch"
        style.color={color.glow}
        aria-label={color.label}
        aria-pressed={hand.color == color}
        on.click={hand.choose_color(color)}
      ></button>
    }
  </fieldset>
}
