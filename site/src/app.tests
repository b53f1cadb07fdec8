import test_tabs { BrowserTab, css, open_blank_tab, open_tab }
import vectors { vec2 }
import ./helpers { begin_drag, drag, figure, lines_at, lit_tubes, open_empty_wall, spans, totals }
import ./rules/helpers as rules { points }

with test_tabs

test "the page opens on a lit sign, and a cleared wall invites writing" {
  tab = open_tab("/")
  expect lit_tubes(tab) > 3 and not tab.is_visible("Write your name here")
  tab.click("Clear the wall")
  expect lit_tubes(tab) == 0 and tab.is_visible("Write your name here")
  expect tab.is_disabled("Clear the wall")
}

test "a stroke lights up where it was drawn, in the chosen color" {
  tab = open_empty_wall()
  tab.click("Green")
  drag(tab, [(200, 300), (700, 300), (700, 600)])
  expect spans(tab, ".lit path", [200, 300, 700, 600])
  expect tab.attribute(css(".lit path"), "stroke") == "#27f06c"
}

test "strokes of one color share a tube that's dark between them, and another color doesn't" {
  tab = open_empty_wall()
  drag(tab, [(200, 300), (500, 300)])
  drag(tab, [(200, 400), (500, 400)])
  expect lines_at(tab, ".lit path").size == 2 and lit_tubes(tab) == 1
  tab.click("Blue")
  drag(tab, [(200, 500), (500, 500)])
  expect lit_tubes(tab) == 2
}

test "a tap makes a dot, and a stroke that leaves the wall stops at its edge" {
  tab = open_empty_wall()
  drag(tab, [(400, 400)])
  expect spans(tab, ".lit path", [400, 400, 400, 400])
  tab.click("Undo")
  drag(tab, [(1400, 400), (1700, 400)])
  expect spans(tab, ".lit path", [1400, 400, 1570, 400])
}

test "Shift draws a straight line" {
  tab = open_empty_wall()
  tab.key_down("shift")
  drag(tab, [(200, 300), (400, 800), (600, 300)])
  expect spans(tab, ".lit path", [200, 300, 600, 300])
}

test "pressing Shift partway through a stroke keeps what's been drawn" {
  tab = open_empty_wall()
  begin_drag(tab, [(200, 300), (200, 700), (600, 700)])
  tab.key_down("shift")
  tab.point_at(css(".sheet"), 900.0, 300.0)
  tab.pointer_up()
  expect spans(tab, ".lit path", [200, 300, 900, 700])
}

test "letting go of Shift at a corner keeps the line so far, and a key that repeats doesn't" {
  (lets_go, lit) = each((true, "1.09 m"), (false, "0.78 m"))
  tab = open_empty_wall()
  tab.key_down("shift")
  begin_drag(tab, [(200, 200), (800, 200)])
  if lets_go {
    tab.key_up("shift")
    tab.key_down("shift")
  } else {
    tab.key_repeat("shift")
  }

  tab.point_at(css(".sheet"), 800.0, 700.0)
  expect lines_at(tab, ".pen")[0].has(vec2(800.0, 200.0)) == lets_go
  tab.pointer_up()
  expect figure(tab, "Lit glass") == lit and lines_at(tab, ".lit path").size == 1
}

test "whenever Shift is held, a stroke keeps all but the middles of its straight parts" {
  set_time_limit(120s)
  tab = open_empty_wall()
  places = [(300, 700), (500, 200), (700, 600), (900, 300)]
  for pattern in 0..16 {
    is_held = List.filled_by(places.size, i => (pattern >> i) % 2 == 1)
    var kept: List<(Int, Int)> = [(100, 100)]
    begin_drag(tab, [(100, 100)])
    for i, (x, y) in places {
      if is_held[i] and (i == 0 or not is_held[i - 1]) { tab.key_down("shift") }
      tab.point_at(css(".sheet"), F64(x), F64(y))
      if is_held[i] and is_held.get(i + 1) != true { tab.key_up("shift") }
      if not (is_held[i] and is_held.get(i + 1) == true) { kept.push((x, y)) }
    }

    expect lines_at(tab, ".pen") == [points(kept)]
    tab.press("escape")
    tab.pointer_up()
  }
}

type Between = holds | repeats | presses_again | lets_go | taps_another_key

test "whatever the keys do between two moves, a straight line ends just where Shift is let go" {
  set_time_limit(120s)
  tab = open_empty_wall()
  for first in Between.all {
    for second in Between.all {
      var kept: List<(Int, Int)> = [(100, 100)], is_held = true
      tab.key_down("shift")
      begin_drag(tab, [(100, 100)])
      for (place, step) in [((300, 700), first), ((500, 200), second)] {
        tab.point_at(css(".sheet"), F64(place.0), F64(place.1))
        is_let_go = step is :presses_again | :lets_go
        if not is_held or is_let_go { kept.push(place) }
        if is_held and is_let_go { tab.key_up("shift") }
        if is_held and step is :repeats { tab.key_repeat("shift") }
        if step is :presses_again { tab.key_down("shift") }
        if step is :taps_another_key { tab.press("q") }
        if is_let_go { is_held = step is :presses_again }
      }

      tab.point_at(css(".sheet"), 700.0, 600.0)
      expect lines_at(tab, ".pen") == [points(kept + [(700, 600)])]
      if is_held { tab.key_up("shift") }
      tab.press("escape")
      tab.pointer_up()
    }
  }
}

test "Undo and Redo go back and forth, even over clearing the wall" {
  tab = open_tab("/")
  at_first = lit_tubes(tab)
  expect tab.is_disabled("Undo") and tab.is_disabled("Redo")
  tab.click("Clear the wall")
  drag(tab, [(200, 300), (500, 300)])
  tab.click("Undo")
  expect lit_tubes(tab) == 0
  tab.click("Undo")
  expect lit_tubes(tab) == at_first
  tab.click("Redo")
  tab.click("Redo")
  expect lit_tubes(tab) == 1 and tab.is_disabled("Redo")
}

test "Undo and Redo leave the glass and the limit as they were chosen" {
  tab = open_empty_wall()
  drag(tab, [(200, 300), (500, 300)])
  tab.click("8 mm")
  tab.type("Longest tube", "1000")
  tab.click("Undo")
  expect lit_tubes(tab) == 0 and tab.attribute("8 mm", "aria-pressed") == "true"
  expect tab.texts(css(".limit")) == ["1.00 m"]
  tab.click("Redo")
  expect totals(tab) == ["1", "0", "0.30 m", "0.41 m"]
}

fn open_empty_touch_wall() -> BrowserTab {
  tab = open_blank_tab()
  tab.add_touch_screen()
  tab.visit("/")
  tab.click("Clear the wall")
  tab
}

test "a second finger doesn't join the stroke, and a canceled touch leaves nothing" {
  tab = open_empty_touch_wall()
  tab.finger_down(css(".sheet"), 200.0, 200.0)
  tab.finger_down(css(".sheet"), 900.0, 700.0, finger: 2)
  tab.finger_move(css(".sheet"), 900.0, 800.0, finger: 2)
  tab.finger_up(finger: 2)
  tab.finger_move(css(".sheet"), 600.0, 200.0)
  tab.finger_up()
  expect spans(tab, ".lit path", [200, 200, 600, 200])

  tab.finger_down(css(".sheet"), 200.0, 500.0)
  tab.finger_move(css(".sheet"), 600.0, 500.0)
  expect tab.count(css(".pen")) == 1
  tab.cancel_touch()
  expect tab.count(css(".pen")) == 0 and spans(tab, ".lit path", [200, 200, 600, 200])
}

// A test has no pen, but the page treats a pen and a mouse alike.
test "a palm that lands first doesn't stop the pen from writing" {
  tab = open_empty_touch_wall()
  tab.finger_down(css(".sheet"), 900.0, 700.0)
  drag(tab, [(200, 300), (500, 300)])
  tab.finger_up()
  expect spans(tab, ".lit path", [200, 300, 500, 300])
}

test "whenever a palm lands and lifts, only the pen writes" {
  set_time_limit(120s)
  (lands, lifts) = (each(0..=1), each(1..=3))
  tab = open_empty_touch_wall()
  for step in 0..=3 {
    if step == lands { tab.finger_down(css(".sheet"), 900.0, 700.0) }
    if lands <= step <= lifts {
      tab.finger_move(css(".sheet"), 950.0 + 50.0 * F64(step), 700.0)
    }

    if step == lifts { tab.finger_up() }
    match step {
      0 => begin_drag(tab, [(200, 300)])
      1 => tab.point_at(css(".sheet"), 500.0, 300.0)
      2 => tab.pointer_up()
      else => {}
    }
  }

  expect spans(tab, ".lit path", [200, 300, 500, 300])
}

test "the sign is still there after a reload" {
  tab = open_empty_wall()
  drag(tab, [(200, 300), (500, 350)])
  tab.reload()
  expect spans(tab, ".lit path", [200, 300, 500, 350])
}

test "a reload forgets the view, the tool, the color and what there was to undo" {
  tab = open_empty_wall()
  drag(tab, [(200, 300), (500, 300)])
  tab.click("Power")
  tab.type("Walk past", "-40")
  for label in ["Daylight", "Show only tube 1", "Blue", "Erase"] { tab.click(label) }
  expect tab.is_visible("Show them all") and tab.is_enabled("Undo")
  tab.reload()
  expect spans(tab, ".lit path", [200, 300, 500, 300])
  expect tab.attribute("Night", "aria-selected") == "true" and tab.is_checked("Power")
  expect tab.value("Walk past") == "20"
  for label in ["Write", "Pink"] { expect tab.attribute(label, "aria-pressed") == "true" }
  expect not tab.is_visible("Show them all") and tab.is_disabled("Undo")
}

test "a saved sign that makes no sense gives way to the example" {
  tab = open_tab("/")
  at_first = lit_tubes(tab)
  tab.store(:local, "sign", `{"drawing":{"shapes":[{"color":"red","lines":[[]]}]}}`)
  tab.reload()
  expect lit_tubes(tab) == at_first
}

test "drawing goes on when the browser can't save" {
  tab = open_empty_wall()
  tab.set_storage_full(true)
  drag(tab, [(200, 300), (500, 300)])
  drag(tab, [(200, 400), (500, 400)])
  expect spans(tab, ".lit path", [200, 300, 500, 400])
  tab.click("Undo")
  expect spans(tab, ".lit path", [200, 300, 500, 300])
}

test "Escape, Redo or another tool drops the stroke that's in hand" {
  tab = open_empty_wall()
  for key in ["escape", "control+shift+z", "e"] {
    begin_drag(tab, [(200, 300), (500, 300)])
    expect tab.count(css(".pen")) == 1
    tab.press(key)
    tab.pointer_up()
    expect tab.count(css(".pen")) == 0 and lit_tubes(tab) == 0
  }
}

test "a shape can be picked, nudged, deleted and brought back from the keyboard" {
  tab = open_empty_wall()
  drag(tab, [(200, 300), (500, 300)])
  drag(tab, [(200, 400), (500, 400)])
  for key in ["n", "n", "shift+down", "shift+right"] { tab.press(key) }
  expect spans(tab, ".lit path", [200, 300, 520, 420])
  for key in ["n", "shift+up", "shift+left"] { tab.press(key) }
  expect spans(tab, ".lit path", [180, 280, 520, 420])
  tab.press("backspace")
  expect spans(tab, ".lit path", [220, 420, 520, 420])
  tab.press("control+z")
  expect spans(tab, ".lit path", [180, 280, 520, 420])
  for key in ["n", "n", "delete"] { tab.press(key) }
  expect spans(tab, ".lit path", [180, 280, 480, 280])
}

test "the keyboard can pick a shape that was drawn between two that are alike" {
  tab = open_empty_wall()
  for x in [200, 500, 200] { drag(tab, [(x, 300)]) }
  for key in ["n", "n", "delete"] { tab.press(key) }

  // One of the two dots is set forward, so they're only in one place from the front.
  tab.click("Pattern")
  expect spans(tab, ".glass", [200, 300, 200, 300])
}

test "a shape can be nudged just after a view is chosen" {
  tab = open_empty_wall()
  drag(tab, [(200, 300), (500, 300)])
  tab.click("Pattern")
  for key in ["n", "shift+right"] { tab.press(key) }
  expect tab.is_visible(css(".pencil")) and spans(tab, ".pencil", [220, 300, 520, 300])
}

test "a shape can be picked and nudged, whichever kind of control had the focus" {
  set_time_limit(120s)
  tab = open_empty_wall()
  drag(tab, [(200, 300), (500, 300)])
  for i, control in ["Undo", "Examples", "Night", "Power", "Longest tube", "Show only tube 1"] {
    tab.focus(control)
    for key in ["n", "shift+right", "shift+down"] { tab.press(key) }
    moved = 20 * (i + 1)
    expect spans(tab, ".lit path", [200 + moved, 300 + moved, 500 + moved, 300 + moved])
  }
}

test "a key that's typed in the field isn't a shortcut" {
  tab = open_tab("/")
  tab.press_in("Or type some words", "3")
  expect lit_tubes(tab) > 0
  tab.press_in("Power", "3")
  expect tab.is_visible(css(".pencil"))
}

test "the download is the view that's showing, at its real size" {
  tab = open_empty_wall()
  drag(tab, [(200, 300), (500, 300)])
  tab.click("Pattern")
  tab.click("Download")
  [file] = tab.downloads() else panic("there should be one file")
  expect file.name == "neon-pattern.svg"
  expect file.text()
    .starts_with(`<svg width="2000mm" height="1125mm" xmlns="http://www.w3.org/2000/svg"`)
  expect file.text().contains(tab.attribute(css(".glass"), "d") else "no glass")
  for view in ["Night", "Daylight"] {
    tab.click(view)
    tab.click("Download")
    text = tab.downloads().last()?.text() else "no file"
    expect text.starts_with(`<svg width="1600mm" height="900mm" `)
    expect text.contains(`viewBox="0 0 1600 900"`)
  }
}

test "the page stands up to random use" {
  set_time_limit(120s)
  open_tab("/").run_random_steps(80)
}
