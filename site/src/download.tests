import random
import test_tabs { BrowserTab, css }
import vectors { vec2 }
import ./drawing/drawing { Drawing }
import ./drawing/shape { Line, Shape }
import ./drawing/wall { Area, on_wall, wall_height, wall_width }
import ./helpers {
  attribute, download, drag, lines_of_class, middle_of, numbers, open_empty_wall, open_saved,
  totals,
}
import ./rules/color { Color }
import ./rules/glass { Glass }
import ./rules/limits { Limits }
import ./rules/pose { Point }

with test_tabs

test "the download is the view that's showing, at its real size" {
  tab = open_empty_wall()
  drag(tab, [(200, 300), (500, 300)])
  tab.click("Pattern")
  tab.click("Download")
  [file] = tab.downloads() else panic("there should be one file")
  expect file.name == "neon-pattern.svg"
  expect file.text()
    .starts_with(`<svg width="2000mm" height="1125mm" xmlns="http://www.w3.org/2000/svg"`)
  expect file.text().contains(tab.attribute(css(".glass"), "d") else "no glass")
  for view in ["Night", "Daylight"] {
    tab.click(view)
    tab.click("Download")
    text = tab.downloads().last()?.text() else "no file"
    expect text.starts_with(`<svg width="1600mm" height="900mm" `)
    expect text.contains(`viewBox="0 0 1600 900"`)
  }
}

test "with the power off, the download has the unlit glass and no glow" {
  tab = open_empty_wall()
  drag(tab, [(200, 300), (500, 300)])
  for is_on in [true, false] {
    file = download(tab).join("")
    expect file.contains(Color.pink.unlit)
    expect file.contains(Color.pink.glow) == is_on and file.contains(Color.pink.core) == is_on
    tab.click("Power")
  }
}

fn open_pattern(strokes: [List<(Int, Int)>]) -> BrowserTab {
  tab = open_empty_wall()
  for label in ["15 mm", "Red"] { tab.click(label) }
  for stroke in strokes { drag(tab, stroke) }
  tab.click("Pattern")
  tab
}

// The middles of the tubes' numbers.
fn circles_of(tags: [Text]) -> List<Point> {
  tags
    .filter(tag => tag.starts_with("circle") and not tag.contains("clash"))
    .map(tag => middle_of(tag))
}

// How many of the circles are partly under a later one.
fn count_covered(circles: [Point]) -> Int {
  List
    .filled_by(
      circles.size,
      i => circles[i + 1..].any(later => (later - circles[i]).length() < 32.0),
    )
    .count(is_covered => is_covered)
}

// Checks the file and the screen, and returns the part of the plane that they show.
fn check_nothing_is_cut_off(tab: BrowserTab, glass: Glass) -> Area {
  tags = download(tab)
  [left, top, width, height] = numbers(attribute(tags[1], "viewBox")) else panic("bad viewBox")
  shown = Area { low: vec2(left, top), high: vec2(left + width, top + height) }
  expect attribute(tags[1], "width") == "{width}mm" and attribute(tags[1], "height") == "{height}mm"

  // The glass has an outline of 1.5 mm, and the circles one of 1 mm.
  (lit, painted) = (lines_of_class(tags, "glass"), lines_of_class(tags, "painted"))
  circles = circles_of(tags)
  expect not lit.is_empty() and not painted.is_empty()
  expect (lit + painted)
      .flat_map(line => line)
      .filter(point => not shown.grown(-F64(glass.diameter) / 2.0 - 1.5).has(point))
    == []
  expect "{circles.size / 2}" == totals(tab)[0]
  expect circles.filter(point => not shown.grown(-16.0).has(point)) == []
  expect count_covered(circles) == 0

  (stage, scene) = (tab.bounding_box(css(".stage")), tab.bounding_box(css("#scene")))
  expect stage == scene and tab.attribute(css("#scene"), "viewBox") == attribute(tags[1], "viewBox")
  shown
}

test "the pattern shows a link, an end and a hairpin that go past the wall's edge, in one size" {
  set_time_limit(120s)
  tab = open_pattern([[(300, 450), (30, 450)], [(30, 460), (300, 600)]])
  expect totals(tab)[0] == "1" and totals(tab)[3] == "0.99 m"
  expect lines_of_class(download(tab), "painted").any(line => line.any(point => point.x < 7.5))
  shown = check_nothing_is_cut_off(tab, :heavy)

  tab.click("Clear the wall")
  drag(tab, [(1200, 600), (1570, 600)])
  expect check_nothing_is_cut_off(tab, :heavy) == shown
  [pencil] = lines_of_class(download(tab), "pencil") else panic("there should be one line")
  expect Area.around(pencil).extent() == vec2(370.0, 0.0)

  tab.click("Clear the wall")
  drag(tab, [(500, 30), (900, 30), (500, 30)])
  expect check_nothing_is_cut_off(tab, :heavy) == shown
}

// Small scribbles that are pressed against the edges and into the corners.
fn open_crowded_edges(limits: Limits, seed: Int) -> BrowserTab {
  var rng = random.new(seed)
  shapes = List.filled_by(72, i => {
    edge = vec2(F64(rng.below(2)) * wall_width, F64(rng.below(2)) * wall_height)
    anywhere = vec2(rng.float() * wall_width, rng.float() * wall_height)
    middle = [edge, vec2(edge.x, anywhere.y), vec2(anywhere.x, edge.y)][i % 3]
    line = List.filled_by(1 + rng.below(6), _ => {
      on_wall(middle + vec2(rng.float() - 0.5, rng.float() - 0.5) * 200.0)
    })

    Shape { color: Color.all[rng.below(3)], lines: [Line(line)] }
  })

  tab = open_saved(Drawing { shapes }, limits)
  tab.click("Pattern")
  tab
}

test "the pattern cuts nothing off, whatever is drawn along the edges" {
  set_time_limit(120s)
  limits = each(
    Limits { glass: :fine, length: 600 },
    Limits { glass: :slim },
    Limits { glass: :standard },
    Limits { glass: :heavy, length: 600 },
    Limits { glass: :heavy, length: 4000 },
  )
  _ = check_nothing_is_cut_off(open_crowded_edges(limits, limits.length), limits.glass)
}

test "the numbers on each side of a cut don't cover each other" {
  tab = open_pattern([[(200, 300), (1500, 300)]])
  tab.click("8 mm")
  tab.type("Longest tube", "1000")
  circles = circles_of(download(tab))
  expect circles.size == 4 and count_covered(circles) == 0

  // The one that has stepped aside is joined to its end, which is on the stroke.
  [[end, at]] = lines_of_class(download(tab), "leader") else panic("there should be one leader")
  expect end.y == 300.0 and end.x.is_near(850.0, 12.0) and (at - circles[2]).length() < 0.1
}
