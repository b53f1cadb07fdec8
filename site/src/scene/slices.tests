import test_tabs { BrowserTab }
import vectors { vec2 }
import ../drawing/drawing { Drawing }
import ../drawing/helpers as writing { all_eased, drawn }
import ../helpers { attribute, download, figure, lines_in, lines_of_class, open_saved }
import ../rules/color { Color }
import ../rules/helpers as rules { tangle, traced_length }
import ../rules/limits { LengthLimit, Limits }
import ../rules/line { distance_to }
import ../rules/sign { make_tubes }
import ./glasswork { trace_tubes }

// Each line that's in a shade of these colors, with its shade, in the order that they're drawn.
fn shaded_lines(tab: BrowserTab, colors: [Color]) -> List<(Text, List<Point>)> {
  download(tab)
    .filter(tag => tag.starts_with("path") and colors.any(color => has_color(tag, color)))
    .flat_map(tag => lines_in(tag).map(line => (Text(attribute(tag, "stroke")), line)))
}

fn has_color(tag: Str, color: Color) -> Bool {
  [color.glow, color.core, color.unlit].any(shade => tag.contains("stroke=\"{shade}\""))
}

// With the shortest limit the red has no room to come forward, so it goes behind.
test "in every view, the nearer of two strokes is drawn last where they cross" with test_tabs {
  set_time_limit(120s)
  (length, front, depth) = each((2400, Color.red, 86), (600, Color.blue, 72))
  shapes = [drawn(:red, [(385, 450), (815, 450)]), drawn(:blue, [(600, 235), (600, 665)])]
  tab = open_saved(Drawing { shapes }, Limits { length: LengthLimit(length) })
  expect figure(tab, "Depth") == "{depth} mm" and figure(tab, "Clashes") == "0"
  for view in ["Night", "Daylight", "Pattern"] {
    tab.click(view)
    over = shaded_lines(tab, [:red, :blue])
      .filter(((_, line)) => distance_to(line, vec2(600.0, 450.0)) < 6.0)
    expect over.last()?.0 == Text(if view == "Night" { front.core } else { front.unlit })

    // The body of the one in front also covers the other's bright core.
    if view == "Night" { expect over[over.size - 2].0 == Text(front.glow) }
  }
}

test "a stroke that's set forward shifts as the viewer walks past, and its posts reach it"
    with test_tabs {
  shapes = [drawn(:red, [(600, 200), (600, 700)]), drawn(:blue, [(300, 450), (900, 450)])]
  tab = open_saved(Drawing { shapes })
  for view in ["Night", "Daylight"] {
    tab.click(view)
    tab.type("Walk past", "45")
    expect shaded_lines(tab, [:red]).all(it => it.1.all(point => point.x == 586.0))
  }

  glass = shaded_lines(tab, [:red, :blue])
  posts = lines_of_class(download(tab), "post").map(line => line[1])
  expect posts.size == 4
  expect posts.all(post => glass.any(it => distance_to(it.1, post) < 0.2))
}

test "the slices go from back to front, and hold all of the glass" (seed: u32, glass: Glass) {
  tubes = trace_tubes(make_tubes(tangle(seed, 4, 300, glass), Limits { glass }))
  slices = slices_of(tubes, glass)
  thickness = F64(glass.diameter + 2) / 2.0
  for i, slice in slices {
    expect i == 0 or slices[i - 1].index > slice.index
    for stretch in slice.slivers.flat_map(sliver => sliver.tube.stretches) {
      expect stretch.spots.all(spot => (spot.z / thickness).is_near(F64(slice.index), 0.501))
    }
  }

  sliced = slices.flat_map(slice => slice.slivers.map(sliver => sliver.tube))
  for finish in Finish.all {
    expect length_with(sliced, finish).is_near(length_with(tubes, finish), 0.01)
  }
}

fn length_with(tubes: [TracedTube], finish: Finish) -> F64 {
  tubes
    .flat_map(tube => tube.stretches)
    .filter(it => it.finish == finish)
    .sum(it => traced_length(it.spots))
}
