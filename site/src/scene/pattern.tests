import random
import test_tabs { BrowserTab, css }
import ../drawing/drawing { Drawing }
import ../drawing/helpers as writing { all_eased, drawn, typed }
import ../helpers { attribute, download, lines_in, lines_of_class, numbers, open_saved }
import ../rules/color { Color }
import ../rules/glass { Glass }
import ../rules/helpers as rules { samples_of }
import ../rules/limits { Limits }
import ../rules/line { distance_to }
import ../rules/pose { Point, Spot }
import ../rules/sign { make_tubes }

with test_tabs

// A line of dashes or of lit glass.
data Drawn { is_dashed: Bool, line: List<Point> }

// In the order that they're drawn. The download is a copy of what's on the screen.
fn drawn_in_pattern(tab: BrowserTab) -> List<Drawn> {
  tab.click("Pattern")
  tags = download(tab).filter(tag => tag.starts_with("path"))
  expect tags.size == tab.count(css("#scene path"))
  tags
    .filter(
      tag => is_dashed(tag) or Color.all.any(color => tag.contains(" stroke=\"{color.unlit}\""))
    )
    .flat_map(tag => lines_in(tag).map(line => Drawn { is_dashed: is_dashed(tag), line }))
}

fn is_dashed(tag: Str) -> Bool { tag.contains("stroke-dasharray") }

// Whether each line that shows at this point is dashes, from the bottom to the top.
fn layers_at(lines: [Drawn], point: Point, width: F64) -> List<Bool> {
  lines
    .filter(it => distance_to(it.line, point) <= if it.is_dashed { 0.5 } else { width / 2.0 })
    .map(it => it.is_dashed)
}

test "a stroke hides the dashes of a link that runs behind it, whatever their colors" {
  (across, down) = each((Color.red, Color.blue), (Color.blue, Color.red))
  shapes = [
    drawn(across, [(300, 450), (900, 450)]),
    drawn(down, [(500, 100), (500, 300)]),
    drawn(down, [(500, 600), (500, 800)]),
  ]

  lines = drawn_in_pattern(open_saved(Drawing { shapes }))
  expect layers_at(lines, vec2(500.0, 450.0), 12.0) == [true, false]
}

// Looks wherever painted glass crosses lit glass that it's clear of. Returns whether the dashes
// were the nearer, at each such point.
fn check_crossings(drawing: Drawing, glass: Glass) -> List<Bool> {
  (limits, width) = (Limits { glass }, F64(glass.diameter))
  samples = samples_of(make_tubes(all_eased(drawing, glass), limits))
  lit = samples.filter(it => it.finish is :lit).map(it => it.at)
  painted = samples.filter(it => it.finish is :painted).map(it => it.at)
  tab = open_saved(drawing, limits)
  lines = drawn_in_pattern(tab)
  tab.close()

  var found = List<Bool>()
  for i in 0..painted.size by 6 {
    point = painted[i].xy()
    middle = foremost(lit, point, width / 2.0 - 1.0) else continue
    edge = foremost(lit, point, width / 2.0 + 1.0) else middle
    dashes = foremost(painted, point, 1.5) else painted[i].z
    is_nearer = painted[i].z < edge - 0.7 * width
    if is_nearer or middle < dashes - 0.7 * width {
      expect (point, layers_at(lines, point, width).last()) == (point, some(is_nearer))
      found.push(is_nearer)
    }
  }

  found
}

// The depth of the foremost spot that seems to be within reach of the point.
fn foremost(spots: [Spot], point: Point, reach: F64) -> F64? {
  spots.filter(it => (it.x - point.x).hypot(it.y - point.y) <= reach).map(it => it.z).min()
}

test "wherever dashes cross lit glass, the nearer is on top" {
  set_time_limit(120s)
  word = typed("Jalapeño")
  var found = check_crossings(word, :standard)
  for seed, glass in Glass.all {
    var rng = random.new(seed)
    shapes = List.filled_by(
      9,
      _ => drawn(
        Color.all[rng.below(3)],
        List.filled_by(2, _ => (200 + rng.below(250), 200 + rng.below(250))),
      ),
    )

    found.append(check_crossings(Drawing { shapes }, glass))
  }

  expect found.has(true) and found.has(false)
}

test "dashes that are drawn again fall on those below them" {
  tab = open_saved(typed("Jalapeño"))
  tab.click("Pattern")
  tags = download(tab)
  below = lines_of_class(tags, "painted")
  again = tags.filter(tag => tag.contains("stroke-dashoffset"))
  expect again.any(tag => attribute(tag, "stroke-dashoffset") != "0.0")
  for tag in again {
    (start, offset) = (lines_in(tag)[0][0], numbers(attribute(tag, "stroke-dashoffset"))[0])
    expect below.any(line => (point_along(line, offset) - start).length() < 0.5)
  }
}

fn point_along(line: [Point], distance: F64) -> Point {
  var left = distance
  for i in 1..line.size {
    edge = (line[i] - line[i - 1]).length()
    if left < edge { return line[i - 1].mix(line[i], left / edge) }
    left -= edge
  }

  line[line.size - 1]
}
