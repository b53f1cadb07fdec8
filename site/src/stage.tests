// Writing on the wall, with a mouse, a pen or a finger.
import test_tabs { BrowserTab, css, open_blank_tab }
import ./helpers { begin_drag, drag, figure, lines_at, lit_tubes, open_empty_wall, spans }
import ./rules/helpers as rules { points }

with test_tabs

test "a stroke lights up where it was drawn, in the chosen color" {
  tab = open_empty_wall()
  tab.click("Green")
  drag(tab, [(200, 300), (700, 300), (700, 600)])
  expect spans(tab, ".lit path", [200, 300, 700, 600])
  expect tab.attribute(css(".lit path"), "stroke") == "#27f06c"
}

test "strokes of one color share a tube that's dark between them, and another color doesn't" {
  tab = open_empty_wall()
  drag(tab, [(200, 300), (500, 300)])
  drag(tab, [(200, 400), (500, 400)])
  expect lines_at(tab, ".lit path").size == 2 and lit_tubes(tab) == 1
  tab.click("Blue")
  drag(tab, [(200, 500), (500, 500)])
  expect lit_tubes(tab) == 2
}

test "a tap makes a dot, and a stroke that leaves the wall stops at its edge" {
  tab = open_empty_wall()
  drag(tab, [(400, 400)])
  expect spans(tab, ".lit path", [400, 400, 400, 400])
  tab.click("Undo")
  drag(tab, [(1400, 400), (1700, 400)])
  expect spans(tab, ".lit path", [1400, 400, 1570, 400])
}

// This goes by the screen's pixels, so it doesn't take the page's word for its scale.
test "in every view, a line lands under the pen" {
  tab = open_empty_wall()
  (view, line) = each(("Night", ".lit path"), ("Daylight", ".glass"), ("Pattern", ".pencil"))
  tab.click(view)
  stage = tab.bounding_box(css(".stage"))
  tab.point_at(css(".stage"), 130.0, 90.0)
  tab.pointer_down()
  tab.point_at(css(".stage"), 700.0, 400.0)
  in_hand = tab.bounding_box(css(".pen"))
  tab.pointer_up()
  for box in [in_hand, tab.bounding_box(css(line))] {
    expect (box.x - stage.x).is_near(130.0, 3.0) and (box.y - stage.y).is_near(90.0, 3.0)
    expect box.width.is_near(570.0, 4.0) and box.height.is_near(310.0, 4.0)
  }
}

test "Shift draws a straight line" {
  tab = open_empty_wall()
  tab.key_down("shift")
  drag(tab, [(200, 300), (400, 800), (600, 300)])
  expect spans(tab, ".lit path", [200, 300, 600, 300])
}

test "pressing Shift partway through a stroke keeps what's been drawn" {
  tab = open_empty_wall()
  begin_drag(tab, [(200, 300), (200, 700), (600, 700)])
  tab.key_down("shift")
  tab.point_at(css(".sheet"), 900.0, 300.0)
  tab.pointer_up()
  expect spans(tab, ".lit path", [200, 300, 900, 700])
}

test "letting go of Shift at a corner keeps the line so far, and a key that repeats doesn't" {
  (lets_go, lit) = each((true, "1.09 m"), (false, "0.78 m"))
  tab = open_empty_wall()
  tab.key_down("shift")
  begin_drag(tab, [(200, 200), (800, 200)])
  if lets_go {
    tab.key_up("shift")
    tab.key_down("shift")
  } else {
    tab.key_repeat("shift")
  }

  tab.point_at(css(".sheet"), 800.0, 700.0)
  expect lines_at(tab, ".pen")[0].has(vec2(800.0, 200.0)) == lets_go
  tab.pointer_up()
  expect figure(tab, "Lit glass") == lit and lines_at(tab, ".lit path").size == 1
}

test "whenever Shift is held, a stroke keeps all but the middles of its straight parts" {
  set_time_limit(120s)
  tab = open_empty_wall()
  places = [(300, 700), (500, 200), (700, 600), (900, 300)]
  for pattern in 0..16 {
    is_held = List.filled_by(places.size, i => (pattern >> i) % 2 == 1)
    var kept: List<(Int, Int)> = [(100, 100)]
    begin_drag(tab, [(100, 100)])
    for i, (x, y) in places {
      if is_held[i] and (i == 0 or not is_held[i - 1]) { tab.key_down("shift") }
      tab.point_at(css(".sheet"), F64(x), F64(y))
      if is_held[i] and is_held.get(i + 1) != true { tab.key_up("shift") }
      if not (is_held[i] and is_held.get(i + 1) == true) { kept.push((x, y)) }
    }

    expect lines_at(tab, ".pen") == [points(kept)]
    tab.press("escape")
    tab.pointer_up()
  }
}

type Between = holds | repeats | presses_again | lets_go | taps_another_key

test "whatever the keys do between two moves, a straight line ends just where Shift is let go" {
  set_time_limit(120s)
  tab = open_empty_wall()
  for first in Between.all {
    for second in Between.all {
      var kept: List<(Int, Int)> = [(100, 100)], is_held = true
      tab.key_down("shift")
      begin_drag(tab, [(100, 100)])
      for (place, step) in [((300, 700), first), ((500, 200), second)] {
        tab.point_at(css(".sheet"), F64(place.0), F64(place.1))
        is_let_go = step is :presses_again | :lets_go
        if not is_held or is_let_go { kept.push(place) }
        if is_held and is_let_go { tab.key_up("shift") }
        if is_held and step is :repeats { tab.key_repeat("shift") }
        if step is :presses_again { tab.key_down("shift") }
        if step is :taps_another_key { tab.press("q") }
        if is_let_go { is_held = step is :presses_again }
      }

      tab.point_at(css(".sheet"), 700.0, 600.0)
      expect lines_at(tab, ".pen") == [points(kept + [(700, 600)])]
      if is_held { tab.key_up("shift") }
      tab.press("escape")
      tab.pointer_up()
    }
  }
}

fn open_empty_touch_wall() -> BrowserTab {
  tab = open_blank_tab()
  tab.add_touch_screen()
  tab.visit("/")
  tab.click("Clear the wall")
  tab
}

test "a second finger doesn't join the stroke, and a canceled touch leaves nothing" {
  tab = open_empty_touch_wall()
  tab.finger_down(css(".sheet"), 200.0, 200.0)
  tab.finger_down(css(".sheet"), 900.0, 700.0, finger: 2)
  tab.finger_move(css(".sheet"), 900.0, 800.0, finger: 2)
  tab.finger_up(finger: 2)
  tab.finger_move(css(".sheet"), 600.0, 200.0)
  tab.finger_up()
  expect spans(tab, ".lit path", [200, 200, 600, 200])

  tab.finger_down(css(".sheet"), 200.0, 500.0)
  tab.finger_move(css(".sheet"), 600.0, 500.0)
  expect tab.count(css(".pen")) == 1
  tab.cancel_touch()
  expect tab.count(css(".pen")) == 0 and spans(tab, ".lit path", [200, 200, 600, 200])
}

// A test has no pen, but the page treats a pen and a mouse alike.
test "a palm that lands first doesn't stop the pen from writing" {
  tab = open_empty_touch_wall()
  tab.finger_down(css(".sheet"), 900.0, 700.0)
  drag(tab, [(200, 300), (500, 300)])
  tab.finger_up()
  expect spans(tab, ".lit path", [200, 300, 500, 300])
}

test "whenever a palm lands and lifts, only the pen writes" {
  set_time_limit(120s)
  (lands, lifts) = (each(0..=1), each(1..=3))
  tab = open_empty_touch_wall()
  for step in 0..=3 {
    if step == lands { tab.finger_down(css(".sheet"), 900.0, 700.0) }
    if lands <= step <= lifts {
      tab.finger_move(css(".sheet"), 950.0 + 50.0 * F64(step), 700.0)
    }

    if step == lifts { tab.finger_up() }
    match step {
      0 => begin_drag(tab, [(200, 300)])
      1 => tab.point_at(css(".sheet"), 500.0, 300.0)
      2 => tab.pointer_up()
      else => {}
    }
  }

  expect spans(tab, ".lit path", [200, 300, 500, 300])
}
