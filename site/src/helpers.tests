import json
import test_tabs { BrowserTab, css, open_tab }
import vectors { vec2 }
import ./drawing/drawing { Drawing }
import ./rules/limits { Limits }
import ./rules/pose { Point }

pub fn open_empty_wall() -> BrowserTab {
  tab = open_tab("/")
  tab.click("Clear the wall")
  tab
}

// Presses at the first place and moves through the rest, without letting go. They're in
// millimeters on the wall.
pub fn begin_drag(tab: BrowserTab, places: [(Int, Int)]) {
  for i, (x, y) in places {
    tab.point_at(css(".sheet"), F64(x), F64(y))
    if i == 0 { tab.pointer_down() }
  }
}

pub fn drag(tab: BrowserTab, places: [(Int, Int)]) {
  begin_drag(tab, places)
  tab.pointer_up()
}

// A red line, and exactly the same line in blue.
pub fn open_red_under_blue() -> BrowserTab {
  tab = open_empty_wall()
  for color in ["Red", "Blue"] {
    tab.click(color)
    drag(tab, [(300, 450), (900, 450)])
  }

  tab
}

pub fn type_words(tab: BrowserTab, words: Str) {
  tab.type("Or type some words", words)
  tab.click("Add")
}

// The tubes, the links, the lit glass and all of the glass.
pub fn totals(tab: BrowserTab) -> List<Text> { tab.texts(css(".stats dd"))[..4] }

pub fn rows(tab: BrowserTab) -> List<Text> { tab.texts(css("tbody tr")) }

// The figure that has this name.
pub fn figure(tab: BrowserTab, name: Str) -> Text {
  place = tab.texts(css(".stats dt")).find(name) else panic("there's no such figure")
  tab.texts(css(".stats dd"))[place]
}

pub fn lit_tubes(tab: BrowserTab) -> Int { tab.count(css(".lit path")) }

// The points of each part of a path that the page drew.
pub fn parts_of(tab: BrowserTab, selector: Str) -> List<List<(F64, F64)>> {
  path = tab.attribute(css(selector), "d") else panic("there's no such path")
  path.split('M').list()[1..].map(part => part.words().list()[1..].map(pair => {
    (x, y) = pair.cut(',')
    (x.to_float() else panic("bad x"), y?.to_float() else panic("bad y"))
  }))
}

// Whether a path's points reach these left, top, right and bottom edges, to within a step of glass.
pub fn spans(tab: BrowserTab, selector: Str, edges: [Int; 4]) -> Bool {
  points = parts_of(tab, selector).flat_map(part => part)
  (xs, ys) = (points.map(it => it.0), points.map(it => it.1))
  found = [xs.min(), ys.min(), xs.max(), ys.max()]
  List.filled_by(4, i => (found[i] else 0.0).is_near(F64(edges[i]), 5.0)).all(it => it)
}

pub fn open_saved(drawing: Drawing, limits: Limits = Limits {}) -> BrowserTab {
  tab = open_tab("/")
  tab.store(
    :local,
    "sign",
    "\{\"drawing\":{json.encode(drawing)},\"limits\":{json.encode(limits)}}",
  )
  tab
}

// The tags of the file that Download gives.
pub fn download(tab: BrowserTab) -> List<Text> {
  tab.click("Download")
  file = tab.downloads().last() else panic("there should be a file")
  file.text().split('<').list().map(tag => Text(tag))
}

pub fn attribute(tag: Str, name: Str) -> Str {
  rest = tag.cut_text(" {name}=\"").1 else panic("there's no such attribute")
  rest.cut('"').0
}

pub fn numbers(text: Str) -> List<F64> {
  text
    .replace("mm", "")
    .replace("M", " ")
    .replace(",", " ")
    .words()
    .list()
    .map(word => word.to_float() else panic("that's no number"))
}

pub fn points_of(tags: [Text], class: Str) -> List<Point> {
  tags
    .filter(tag => tag.contains("class=\"{class}\""))
    .flat_map(tag => numbers(attribute(tag, "d")).chunks(2).map(pair => vec2(pair[0], pair[1])))
}

pub fn middle_of(circle: Str) -> Point {
  vec2(numbers(attribute(circle, "cx"))[0], numbers(attribute(circle, "cy"))[0])
}
