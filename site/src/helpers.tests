import json { Json }
import test_tabs { BrowserTab, css, open_tab }
import vectors { vec2 }
import ./drawing/drawing { Drawing }
import ./drawing/shape { Shape }
import ./rules/limits { Limits }
import ./rules/pose { Point }

pub fn open_empty_wall() -> BrowserTab {
  tab = open_tab("/")
  tab.click("Clear the wall")
  tab
}

// Presses at the first place and moves through the rest, without letting go. They're in
// millimeters on the wall.
pub fn begin_drag(tab: BrowserTab, places: [(Int, Int)]) {
  for i, (x, y) in places {
    tab.point_at(css(".sheet"), F64(x), F64(y))
    if i == 0 { tab.pointer_down() }
  }
}

pub fn drag(tab: BrowserTab, places: [(Int, Int)]) {
  begin_drag(tab, places)
  tab.pointer_up()
}

// With 12 mm glass, each stroke has 57 mm of elbows and each tube 108 mm of electrodes. The pink
// link is 121 mm. So the blue tube is 435 mm long, and the pink one 1,242 mm.
pub fn open_three_bars() -> BrowserTab {
  tab = open_empty_wall()
  drag(tab, [(200, 300), (650, 300)])
  tab.click("Blue")
  drag(tab, [(200, 600), (470, 600)])
  tab.click("Pink")
  drag(tab, [(200, 400), (650, 400)])
  tab
}

// A red line, and exactly the same line in blue.
pub fn open_red_under_blue() -> BrowserTab {
  tab = open_empty_wall()
  for color in ["Red", "Blue"] {
    tab.click(color)
    drag(tab, [(300, 450), (900, 450)])
  }

  tab
}

pub fn open_picked_slash() -> BrowserTab {
  tab = open_empty_wall()
  drag(tab, [(400, 300), (800, 500)])
  tab.click("Move")
  drag(tab, [(600, 400)])
  tab
}

pub fn type_words(tab: BrowserTab, words: Str) {
  tab.type("Or type some words", words)
  tab.click("Add")
}

// The tubes, the links, the lit glass and all of the glass.
pub fn totals(tab: BrowserTab) -> List<Text> { tab.texts(css(".stats dd"))[..4] }

pub fn rows(tab: BrowserTab) -> List<Text> { tab.texts(css("tbody tr")) }

// The figure that has this name.
pub fn figure(tab: BrowserTab, name: Str) -> Text {
  place = tab.texts(css(".stats dt")).find(name) else panic("there's no such figure")
  tab.texts(css(".stats dd"))[place]
}

pub fn has_notice(tab: BrowserTab, opening: Str) -> Bool {
  tab.texts(css(".alert")).any(text => text.starts_with(opening))
}

pub fn lit_tubes(tab: BrowserTab) -> Int { tab.count(css(".lit path")) }

// The lines of a path that the page drew. It writes the first point of each twice.
fn parse_path(path: Str) -> List<List<Point>> {
  path.split('M').list()[1..].map(part => {
    line = numbers(part.replace(",", " ")).chunks(2).map(pair => vec2(pair[0], pair[1]))
    expect line[0] == line[1]
    line[1..]
  })
}

// The lines of a path that's on the screen.
pub fn lines_at(tab: BrowserTab, selector: Str) -> List<List<Point>> {
  parse_path(tab.attribute(css(selector), "d") else panic("there's no such path"))
}

// How far down the wall each line of these paths starts, from the highest to the lowest.
pub fn heights_at(tab: BrowserTab, selector: Str) -> List<Int> {
  List
    .filled_by(tab.count(css(selector)), i => lines_at(tab, "{selector}:nth-child({i + 1})"))
    .flat_map(lines => lines.map(line => line[0].y.round().to_int_clamped()))
    .sorted()
}

pub fn lit_heights(tab: BrowserTab) -> List<Int> { heights_at(tab, ".lit path") }

// Whether a path's points reach these left, top, right and bottom edges, to within a step of glass.
pub fn spans(tab: BrowserTab, selector: Str, edges: [Int; 4]) -> Bool {
  points = lines_at(tab, selector).flat_map(line => line)
  (xs, ys) = (points.map(it => it.x), points.map(it => it.y))
  found = [xs.min(), ys.min(), xs.max(), ys.max()]
  List.filled_by(4, i => (found[i] else 0.0).is_near(F64(edges[i]), 5.0)).all(it => it)
}

// What the page saves. It's declared again here, since a saved sign's names mustn't change.
pub data Stored { drawing: Drawing, limits: Limits = Limits {}, kept: Drawing? = none }
pub Stored is Json

pub fn saved_in(tab: BrowserTab) -> Stored {
  json.decode<Stored>(tab.stored(:local, "sign") else panic("nothing is saved"))
}

// Saves a sign as another tab would.
pub fn save_elsewhere(
  tab: BrowserTab,
  shapes: [Shape],
  limits: Limits = Limits {},
  kept: Drawing? = none,
  is_heard: Bool = true,
) {
  sign = Stored { drawing: Drawing { shapes }, limits, kept }
  tab.store(:local, "sign", json.encode(sign), is_heard: is_heard)
}

pub fn open_saved(drawing: Drawing, limits: Limits = Limits {}) -> BrowserTab {
  tab = open_tab("/")
  save_elsewhere(tab, drawing.shapes, limits: limits)
  tab
}

// The tags of the file that Download gives.
pub fn download(tab: BrowserTab) -> List<Text> {
  tab.click("Download")
  file = tab.downloads().last() else panic("there should be a file")
  file.text().split('<').list().map(tag => Text(tag))
}

pub fn attribute(tag: Str, name: Str) -> Str {
  rest = tag.cut_text(" {name}=\"").1 else panic("there's no such attribute")
  rest.cut('"').0
}

pub fn numbers(text: Str) -> List<F64> {
  text.replace("mm", "").words().list().map(word => word.to_float() else panic("that's no number"))
}

// The lines of a path that's in a download.
pub fn lines_in(tag: Str) -> List<List<Point>> { parse_path(attribute(tag, "d")) }

pub fn lines_of_class(tags: [Text], class: Str) -> List<List<Point>> {
  tags.filter(tag => tag.contains("class=\"{class}\"")).flat_map(tag => lines_in(tag))
}

pub fn middle_of(circle: Str) -> Point {
  vec2(numbers(attribute(circle, "cx"))[0], numbers(attribute(circle, "cy"))[0])
}
