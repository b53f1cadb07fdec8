import test_tabs { BrowserTab, css }
import ./helpers {
  drag, lines_at, lit_tubes, open_empty_wall, open_three_bars, rows, totals, type_words,
}

with test_tabs

fn column(tab: BrowserTab, heading: Str) -> List<Text> {
  index = tab.texts(css("thead th")).find(heading) else panic("there's no such column")
  tab.texts(css("tbody tr > :nth-child({index + 1})"))
}

test "an empty wall has no glass" {
  tab = open_empty_wall()
  expect totals(tab) == ["0", "0", "0.00 m", "0.00 m"]
  expect tab.is_visible("There's no glass yet. Write something on the wall.")
}

test "each tube is listed with its lengths, and they add up" {
  tab = open_three_bars()
  expect rows(tab) == ["No. 1 Blue 1 0.27 m 0.16 m 0.43 m", "No. 2 Pink 2 0.90 m 0.34 m 1.24 m"]
  expect totals(tab) == ["2", "1", "1.17 m", "1.67 m"]
}

// README.md opens with this example.
test "a typed word has its totals, and a row for each tube" {
  tab = open_empty_wall()
  type_words(tab, "Open")
  expect tab.texts(css(".stats dd")) == ["2", "4", "2.69 m", "3.88 m", "72 mm", "0"]
  expect column(tab, "Strokes") == ["2", "4"] and column(tab, "Length") == ["1.61 m", "2.27 m"]
}

test "the list can be sorted by length, and each row keeps its tube" {
  tab = open_empty_wall()
  for (color, right, y) in [("Red", 800, 200), ("Green", 500, 400), ("Blue", 1100, 600)] {
    tab.click(color)
    drag(tab, [(200, y), (right, y)])
  }

  tab.click("Length")
  expect column(tab, "Tube") == ["No. 2", "No. 1", "No. 3"]
  expect column(tab, "Length") == ["0.47 m", "0.76 m", "1.06 m"]
  tab.click(css("tbody button", text: column(tab, "Tube")[0]))
  expect lit_tubes(tab) == 1 and tab.attribute(css(".lit path"), "stroke") == "#27f06c"
  expect tab.has_text(css(".caption"), "This is tube 2 by itself.")
}

test "a shorter limit divides a tube at its link, and is remembered" {
  tab = open_three_bars()
  tab.type("Longest tube", "1300")
  expect lit_tubes(tab) == 2
  tab.type("Longest tube", "1200")
  tab.reload()
  expect tab.texts(css(".limit")) == ["1.20 m"] and lit_tubes(tab) == 3
  expect rows(tab)[1..]
    == ["No. 2 Pink 1 0.45 m 0.16 m 0.61 m", "No. 3 Pink 1 0.45 m 0.16 m 0.61 m"]
  expect totals(tab) == ["3", "0", "1.17 m", "1.65 m"]
  expect not tab.is_visible(css(".alert"))
}

test "a stroke that's too long is cut, and the page says so" {
  tab = open_empty_wall()
  drag(tab, [(200, 300), (1100, 300)])
  tab.type("Longest tube", "1000")
  expect tab.has_text(css(".alert"), "1 stroke is too long for one tube")

  // Each half is 450 mm, less 27 mm at the cut, where an elbow of 28 mm is lit.
  expect rows(tab)
    == ["No. 1 Pink 1 cut 0.45 m 0.14 m 0.59 m", "No. 2 Pink 1 cut 0.45 m 0.14 m 0.59 m"]
}

test "a piece of a cut stroke can share its tube with a whole one" {
  tab = open_empty_wall()
  drag(tab, [(100, 300), (1500, 300)])
  drag(tab, [(1500, 400), (1400, 400)])
  tab.type("Longest tube", "1500")
  expect column(tab, "Strokes") == ["1 cut", "1 and 1 cut"]
  expect column(tab, "Length") == ["0.84 m", "1.11 m"]
  expect tab.has_text(css(".alert"), "1 stroke is too long for one tube")
}

test "thicker glass is drawn thicker, and rounds a corner more" {
  tab = open_empty_wall()
  drag(tab, [(200, 200), (600, 200), (600, 600)])
  for (label, width, radius) in [("8 mm", "8", 12), ("15 mm", "15", 25)] {
    tab.click(label)
    expect tab.attribute(css(".lit"), "stroke-width") == width
    expect tab.is_visible("bends to a radius of {radius} mm")

    // A quarter circle misses its corner by 0.41 of its radius.
    miss =
      lines_at(tab, ".lit path")[0].map(at => (at.x - 600.0).hypot(at.y - 200.0)).min() else 0.0
    expect miss.is_near(0.41 * F64(radius), 2.5)
  }
}
