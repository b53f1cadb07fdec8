// Marking a shape with "Own tube".
import json
import test_tabs { BrowserTab, css, open_tab }
import ./drawing/drawing { Drawing }
import ./drawing/helpers as writing { drawn }
import ./drawing/shape { Shape }
import ./helpers {
  download, drag, figure, has_notice, open_empty_wall, open_saved, lines_at, lines_of_class, rows,
  spans, totals, type_words,
}

with test_tabs

fn open_bars(bars: [(Int, Int, Int)]) -> BrowserTab {
  tab = open_empty_wall()
  for (left, right, y) in bars { drag(tab, [(left, y), (right, y)]) }
  tab
}

fn mark_at(tab: BrowserTab, x: Int, y: Int) {
  tab.click("Move")
  drag(tab, [(x, y)])
  tab.click("Own tube")
}

// Counts from 1, in the order that the shapes were added.
fn pick_shape(tab: BrowserTab, number: Int) {
  tab.click("Move")
  for _ in 0..number { tab.press("n") }
}

fn mark_shape(tab: BrowserTab, number: Int) {
  pick_shape(tab, number)
  tab.click("Own tube")
}

fn is_pressed(tab: BrowserTab) -> Bool { tab.attribute("Own tube", "aria-pressed") == "true" }

test "a mark gives a stroke its own tube, as one step to undo, and can be taken off" {
  tab = open_bars([(200, 500, 300), (200, 500, 500)])
  linked: List<Text> = ["No. 1 Pink 2 0.60 m 0.44 m 1.04 m"]
  apart: List<Text> = ["No. 1 Pink 1 0.30 m 0.17 m 0.47 m", "No. 2 Pink own 1 0.30 m 0.17 m 0.47 m"]
  expect rows(tab) == linked and totals(tab)[1] == "1"
  mark_at(tab, 300, 300)
  expect is_pressed(tab) and rows(tab) == apart and totals(tab) == ["2", "0", "0.60 m", "0.94 m"]
  tab.click("Show only tube 2")
  expect spans(tab, ".lit path", [200, 300, 500, 300])
  tab.click("Undo")
  expect rows(tab) == linked
  tab.click("Redo")
  expect rows(tab) == apart
  mark_at(tab, 300, 300)
  expect not is_pressed(tab) and rows(tab) == linked
  tab.click("Undo")
  expect rows(tab) == apart
}

test "unmarked strokes are linked past a marked one, and two marked ones aren't linked" {
  tab = open_bars([(200, 500, 300), (250, 450, 500), (200, 500, 700)])
  expect totals(tab) == ["1", "2", "0.80 m", "1.53 m"]
  mark_at(tab, 300, 500)
  expect rows(tab) == ["No. 1 Pink 2 0.60 m 0.64 m 1.24 m", "No. 2 Pink own 1 0.20 m 0.16 m 0.36 m"]
  expect totals(tab)[1] == "1"
  mark_at(tab, 300, 300)
  expect totals(tab)[..2] == ["3", "0"] and rows(tab).count(row => row.contains("own")) == 2
}

test "a marked word is one tube, and stays marked through edits and a reload" {
  set_time_limit(120s)
  tab = open_empty_wall()
  type_words(tab, "Hi")
  drag(tab, [(650, 720), (950, 720)])
  tab.click("Pattern")
  pen = lines_at(tab, ".pencil")
  mark_shape(tab, 1)
  underline = "No. 1 Pink 1 0.30 m 0.17 m 0.47 m"
  expect totals(tab)[..2] == ["2", "4"] and rows(tab)[0] == underline
  expect rows(tab)[1].starts_with("No. 2 Pink own 5 ") and rows(tab)[1].ends_with("1.95 m")
  expect lines_at(tab, ".pencil") == pen

  at = pen[4][0]
  for label in ["Night", "Erase"] { tab.click(label) }
  drag(tab, [(at.x.to_int_clamped(), at.y.to_int_clamped())])
  pick_shape(tab, 1)
  tab.press("shift+up")
  for label in ["Smaller", "Red"] { tab.click(label) }
  expect rows(tab)[0].starts_with("No. 1 Red own 4 ")
  tab.click("Pink")
  tab.reload()
  pick_shape(tab, 1)
  expect is_pressed(tab) and totals(tab)[..2] == ["2", "3"] and not tab.is_visible(css(".alert"))
  expect rows(tab)[0] == underline and rows(tab)[1].starts_with("No. 2 Pink own 4 ")
}

test "a marked heart isn't linked to the name, and by itself it's just the heart in every view" {
  set_time_limit(120s)
  tab = open_empty_wall()
  type_words(tab, "Rosie's Diner")
  tab.click("Add heart")
  mark_shape(tab, 2)
  expect rows(tab)[4..] == ["No. 5 Pink own 1 1.08 m 0.17 m 1.25 m"]
  expect rows(tab)[..4].sum(row => row.words().list()[3].to_int() else panic("no count")) == 19

  for label in ["Pattern", "Show only tube 1"] { tab.click(label) }
  pen = lines_at(tab, ".pencil")
  expect pen.size == 20
  tab.click("Show only tube 5")

  // The pen reaches 414 mm, at the corner that the glass rounds.
  heart = [1150, 86, 1490, 407]
  expect lines_at(tab, ".pencil") == pen[19..] and spans(tab, ".glass", heart)
  expect lines_of_class(download(tab), "glass") == lines_at(tab, ".glass")[..1]
  tab.click("Daylight")
  expect spans(tab, ".glass path:first-child", heart) and tab.count(css(".socket")) == 2
  tab.click("Night")
  expect spans(tab, ".lit path", heart)

  for label in ["Pattern", "Delete"] { tab.click(label) }
  expect lines_at(tab, ".pencil") == pen[..19]
}

test "an example that's been marked is one's own sign, and is brought back with its mark" {
  set_time_limit(120s)
  tab = open_empty_wall()
  for label in ["Examples", "Café"] { tab.click(label) }
  (figures, plain) = (tab.texts(css(".stats dd")), rows(tab))
  marked = plain.map(row => row.replace("Green", "Green own"))
  mark_shape(tab, 3)
  expect tab.texts(css(".stats dd")) == figures and rows(tab) == marked and marked != plain
  tab.click("Clear the wall")
  tab.reload()
  tab.click("Bring back my sign")
  pick_shape(tab, 3)
  expect is_pressed(tab) and rows(tab) == marked
}

test "a mark passes neither to an exact copy nor to a new shape" {
  tab = open_bars([(300, 900, 450), (300, 900, 450)])
  mark_at(tab, 600, 450)
  drag(tab, [(600, 450), (600, 650)])
  own = "No. 2 Pink own 1 0.60 m 0.16 m 0.76 m"
  expect rows(tab) == ["No. 1 Pink 1 0.60 m 0.16 m 0.76 m", own]
  tab.click("Show only tube 2")
  expect spans(tab, ".lit path", [300, 650, 900, 650])
  tab.click("Write")
  drag(tab, [(300, 750), (900, 750)])
  expect rows(tab)[0].starts_with("No. 1 Pink 2 ") and rows(tab)[1..] == [own]
}

test "the keyboard marks a shape and takes its mark off" {
  tab = open_bars([(200, 500, 300), (200, 500, 500)])
  tab.press("n")
  tab.focus("Delete")
  tab.press("tab")
  tab.press("enter")
  expect is_pressed(tab) and totals(tab)[0] == "2"
  tab.press("space")
  expect not is_pressed(tab) and totals(tab)[0] == "1" and tab.is_focused("Own tube")
}

test "a sign that was saved before there were marks opens with none" {
  bars = [300, 500].map(
    y => json.fill(`{"color":"pink","lines":[[{"x":200,"y":?},{"x":500,"y":?}]]}`, y, y)
  )
  tab = open_tab("/")
  tab.store(:local, "sign", `{"drawing":{"shapes":[` + bars.join(",") + `]}}`)
  tab.reload()
  pick_shape(tab, 1)
  expect not is_pressed(tab) and rows(tab) == ["No. 1 Pink 2 0.60 m 0.44 m 1.04 m"]
}

fn says_divided(tab: BrowserTab, shapes: Str) -> Bool {
  has_notice(tab, "{shapes} couldn't be bent as one tube")
}

fn own_rows(tab: BrowserTab) -> List<Bool> { rows(tab).map(row => row.contains("own")) }

test "a marked word that's too long is divided into tubes of its own, and a notice says so" {
  tab = open_empty_wall()
  type_words(tab, "Hi")
  drag(tab, [(650, 720), (950, 720)])
  tab.type("Longest tube", "1900")
  expect not tab.is_visible(css(".alert"))
  mark_shape(tab, 1)
  expect own_rows(tab) == [false, true, true] and says_divided(tab, "1 marked shape")
  expect rows(tab)[0] == "No. 1 Pink 1 0.30 m 0.17 m 0.47 m"
  tab.type("Longest tube", "2000")
  expect own_rows(tab) == [false, true] and not tab.is_visible(css(".alert"))
}

test "the notice counts the marked strokes that had to be cut" {
  tab = open_bars([(100, 1500, 200), (200, 1100, 400), (200, 500, 600)])
  tab.type("Longest tube", "600")
  for number in 1..=3 { mark_shape(tab, number) }
  expect own_rows(tab).all(it => it) and says_divided(tab, "2 marked shapes")
  mark_shape(tab, 1)
  expect says_divided(tab, "1 marked shape")
}

// The blue strokes' elbows make a fence across the red link.
test "a marked shape whose link has no way through is divided, and a notice says so" {
  set_time_limit(120s)
  fence = List.filled_by(21, i => drawn(:blue, [(600, 250 + 20 * i), (1100, 250 + 20 * i)]))
  lines =
    drawn(:red, [(100, 455), (400, 455)]).lines + drawn(:red, [(1300, 465), (1400, 465)]).lines
  tab = open_saved(Drawing { shapes: [Shape { color: :red, lines, has_own_tube: true }] + fence })
  expect own_rows(tab)[..3] == [true, true, false] and says_divided(tab, "1 marked shape")
  expect figure(tab, "Clashes") == "0"
}
