// The choice of glass, and the list of tubes that the sign comes to.
import extra/data_table
import ./parts { count_cut_strokes, depth_of, meters, parts_list }
import ./rules/glass { Glass }
import ./rules/limits { LengthLimit, longest_limit, shortest_limit }
import ./studio
import ./viewing

live parts = parts_list(studio.tubes)

pub view GlassChoices() {
  fn set_limit(millimeters: Int) {
    if LengthLimit.of(millimeters) is some(limit) { studio.set_length_limit(limit) }
  }

  <section aria-label="Glass">
    <fieldset>
      <legend>
        "Glass " <span class="muted">"bends to a radius of {studio.glass.tightest_radius} mm"</span>
      </legend>
      <div class="segmented">
        for glass in Glass.all {
          <button aria-pressed={studio.glass == glass} on.click={studio.set_glass(glass)}>
            "{glass.diameter} mm"
          </button>
        }
      </div>
    </fieldset>
    <label>
      <span>
        "Longest tube " <span class="muted limit">{meters(studio.limits.length / 10)}</span>
      </span>
      <input
        type="range"
        aria-label="Longest tube"
        aria-valuetext={meters(studio.limits.length / 10)}
        min={shortest_limit}
        max={longest_limit}
        step="100"
        value={Int(studio.limits.length)}
        on.input={set_limit(value)}
      />
    </label>
  </section>
}

pub view Totals() {
  live cut_count = count_cut_strokes(studio.tubes)
  live depth = depth_of(studio.tubes)

  <section aria-label="Totals">
    <dl class="stats">
      <div><dt>"Tubes"</dt><dd>"{@parts.size}"</dd></div>
      <div><dt>"Hidden links"</dt><dd>"{studio.tubes.sum(tube => tube.links.size)}"</dd></div>
      <div><dt>"Lit glass"</dt><dd>{meters(@parts.sum(part => part.lit))}</dd></div>
      <div><dt>"All glass"</dt><dd>{meters(@parts.sum(part => part.length))}</dd></div>
      <div><dt>"Depth"</dt><dd>"{@depth} mm"</dd></div>
      <div><dt>"Clashes"</dt><dd>"{studio.rings.size}"</dd></div>
    </dl>
    if @cut_count > 0 {
      <p class="alert warning" role="status">
        "{@cut_count.with_noun("stroke is", "strokes are")} too long for one tube, and had to be cut in plain sight. "
        "To hide the division, lift the pen partway or allow a longer tube."
      </p>
    }
  </section>
}

pub view TubeList() {
  live columns = [
    data_table.column("number", "Tube", width: 90),
    data_table.column("color", "Color"),
    data_table.column("strokes", "Strokes", width: 110, numeric: true),
    data_table.column("lit", "Lit", width: 110, numeric: true),
    data_table.column("unlit", "Unlit", width: 110, numeric: true),
    data_table.column("length", "Length", width: 110, numeric: true),
  ]
  live table = data_table.table(@parts, part => "{part.number}", @columns, is_paged: false)

  <data_table.Table
    table={@table}
    class="tubes"
    label="Tubes"
    empty="There's no glass yet. Write something on the wall."
  >
    view cell(part, field) {
      match field {
        "number" => <SpotlightButton number={part.number}/>
        "color" => {
          <span class="bulb" style.color={part.color.glow}></span>
          {part.color.label}
          if part.is_own_tube { " " <span class="badge">"own"</span> }
        }
        "strokes" => "{part.contents()}"
        "lit" => "{meters(part.lit)}"
        "unlit" => "{meters(part.unlit)}"
        else => "{meters(part.length)}"
      }
    }
  </data_table.Table>
}

view SpotlightButton(number: Int) {
  fn toggle() {
    viewing.toggle_spotlight(number)
    Window.scroll_into_view("scene")
  }

  <button
    class="small"
    aria-label="Show only tube {number}"
    aria-pressed={viewing.spotlight == number}
    on.click={toggle()}
  >
    "No. {number}"
  </button>
}
