import test_tabs { BrowserTab, css }
import ../drawing/drawing { Drawing }
import ../drawing/helpers as writing { all_eased, drawn }
import ../helpers { attribute, download, numbers, open_saved }
import ../rules/color { Color }
import ../rules/limits { Limits }
import ../rules/line { distance_to }
import ../rules/pose { Point }

with test_tabs

// A line of dashes or of lit glass.
data Drawn { is_dashed: Bool, line: List<Point> }

// In the order that they're drawn. The download is a copy of what's on the screen.
fn drawn_in_pattern(tab: BrowserTab) -> List<Drawn> {
  tab.click("Pattern")
  tags = download(tab).filter(tag => tag.starts_with("path"))
  expect tags.size == tab.count(css("#scene path"))
  tags
    .filter(
      tag => is_dashed(tag) or Color.all.any(color => attribute(tag, "stroke") == color.unlit)
    )
    .flat_map(tag => attribute(tag, "d").split('M').list()[1..].map(part => Drawn {
      is_dashed: is_dashed(tag),
      line: numbers(part).chunks(2).map(pair => vec2(pair[0], pair[1])),
    }))
}

fn is_dashed(tag: Str) -> Bool { tag.contains("stroke-dasharray") }

// Whether each line that shows at this point is dashes, from the bottom to the top.
fn layers_at(lines: [Drawn], point: Point, width: F64) -> List<Bool> {
  lines
    .filter(it => distance_to(it.line, point) <= if it.is_dashed { 0.5 } else { width / 2.0 })
    .map(it => it.is_dashed)
}

test "a stroke hides the dashes of a link that runs behind it, whatever their colors" {
  (across, down) = each((Color.red, Color.blue), (Color.blue, Color.red))
  shapes = [
    drawn(across, [(300, 450), (900, 450)]),
    drawn(down, [(500, 100), (500, 300)]),
    drawn(down, [(500, 600), (500, 800)]),
  ]

  lines = drawn_in_pattern(open_saved(Drawing { shapes }))
  expect layers_at(lines, vec2(500.0, 450.0), 12.0) == [true, false]
}
