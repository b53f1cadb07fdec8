import test_tabs { BrowserTab, css }
import vectors { vec2 }
import ./drawing/wall { Area }
import ./helpers { drag, open_empty_wall, totals }
import ./rules/glass { Glass }
import ./rules/pose { Point }

with test_tabs

fn open_pattern(strokes: [List<(Int, Int)>]) -> BrowserTab {
  tab = open_empty_wall()
  for label in ["15 mm", "Red"] { tab.click(label) }
  for stroke in strokes { drag(tab, stroke) }
  tab.click("Pattern")
  tab
}

// The tags of the file that Download gives.
fn download(tab: BrowserTab) -> List<Text> {
  tab.click("Download")
  file = tab.downloads().last() else panic("there should be a file")
  file.text().split('<').list().map(tag => Text(tag))
}

fn attribute(tag: Str, name: Str) -> Str {
  rest = tag.cut_text(" {name}=\"").1 else panic("there's no such attribute")
  rest.cut('"').0
}

fn numbers(text: Str) -> List<F64> {
  text
    .replace("mm", "")
    .replace("M", " ")
    .replace(",", " ")
    .words()
    .list()
    .map(word => word.to_float() else panic("that's no number"))
}

fn points_of(tags: [Text], class: Str) -> List<Point> {
  tags
    .filter(tag => tag.contains("class=\"{class}\""))
    .flat_map(tag => numbers(attribute(tag, "d")).chunks(2).map(pair => vec2(pair[0], pair[1])))
}

fn circles_of(tags: [Text]) -> List<Point> {
  tags
    .filter(tag => tag.starts_with("circle") and attribute(tag, "r") == "15")
    .map(tag => vec2(numbers(attribute(tag, "cx"))[0], numbers(attribute(tag, "cy"))[0]))
}

// Checks the file and the screen, and returns the part of the plane that they show.
fn check_nothing_is_cut_off(tab: BrowserTab, glass: Glass) -> Area {
  tags = download(tab)
  [left, top, width, height] = numbers(attribute(tags[1], "viewBox")) else panic("bad viewBox")
  shown = Area { low: vec2(left, top), high: vec2(left + width, top + height) }
  expect attribute(tags[1], "width") == "{width}mm" and attribute(tags[1], "height") == "{height}mm"

  // The glass has an outline of 1.5 mm, and the circles one of 1 mm.
  (lit, painted, circles) = (points_of(tags, "glass"), points_of(tags, "painted"), circles_of(tags))
  expect not lit.is_empty() and not painted.is_empty()
  expect (lit + painted).filter(
    point => not shown.grown(-F64(glass.diameter) / 2.0 - 1.5).has(point)
  ) == []
  expect "{circles.size / 2}" == totals(tab)[0]
  expect circles.filter(point => not shown.grown(-16.0).has(point)) == []

  (stage, scene) = (tab.bounding_box(css(".stage")), tab.bounding_box(css("#scene")))
  expect stage == scene and tab.attribute(css("#scene"), "viewBox") == attribute(tags[1], "viewBox")
  shown
}

test "the pattern shows a link, an end and a hairpin that go past the wall's edge, in one size" {
  set_time_limit(120s)
  tab = open_pattern([[(300, 450), (30, 450)], [(30, 460), (300, 600)]])
  expect totals(tab)[0] == "1" and totals(tab)[3] == "1.06 m"
  shown = check_nothing_is_cut_off(tab, :heavy)

  tab.click("Clear the wall")
  drag(tab, [(1200, 600), (1570, 600)])
  expect check_nothing_is_cut_off(tab, :heavy) == shown
  expect Area.around(points_of(download(tab), "pencil")).extent() == vec2(370.0, 0.0)

  tab.click("Clear the wall")
  drag(tab, [(500, 30), (900, 30), (500, 30)])
  expect check_nothing_is_cut_off(tab, :heavy) == shown
}
