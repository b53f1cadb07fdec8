import test_tabs { BrowserTab, css }
import vectors { vec2 }
import ./helpers { drag, lit_tubes, open_empty_wall, lines_at, spans }
import ./rules/helpers as rules { points }

with test_tabs

// These are joined at their right ends, where the link's feet are 18 mm further on.
fn open_two_bars() -> BrowserTab {
  tab = open_empty_wall()
  drag(tab, [(200, 300), (650, 300)])
  drag(tab, [(380, 400), (650, 400)])
  tab
}

test "the power switch puts the sign out and lights it again" {
  tab = open_two_bars()
  tab.click("Power")
  expect lit_tubes(tab) == 0
  tab.click("Power")
  expect lit_tubes(tab) == 1
}

test "by day, a tube has two sockets, and its glass stays put while they shift with the viewer" {
  tab = open_two_bars()
  tab.click("Daylight")
  expect lit_tubes(tab) == 0 and tab.count(css(".socket")) == 2
  for (degrees, shift) in [("0", 0.0), ("45", 72.0), ("-45", -72.0)] {
    tab.type("Walk past", degrees)
    socket = tab.attribute(css(".socket:nth-last-of-type(2)"), "cx")?.to_float() else 0.0
    expect socket.is_near(182.0 + shift, 0.1) or socket.is_near(362.0 + shift, 0.1)
    expect spans(tab, ".glass path:first-child", [200, 300, 650, 300])
      or spans(tab, ".glass path:first-child", [380, 400, 650, 400])
  }
}

test "the pattern shows the pen's line, the link, the direction and the numbered ends" {
  tab = open_two_bars()
  tab.click("Pattern")
  expect lines_at(tab, ".pencil")
    == [points([(200, 300), (650, 300)]), points([(380, 400), (650, 400)])]
  expect tab.texts(css(".end-number")) == ["1", "1"]

  [_, link, _] = lines_at(tab, ".painted") else panic("there should be a link between two elbows")
  expect link.all(at => 650.0 <= at.x <= 668.0 and 300.0 <= at.y <= 400.0)
  expect link.has(vec2(668.0, 300.0)) and link.has(vec2(668.0, 400.0))

  // Whichever bar comes first, it's bent toward the link, and the other away from it.
  expect tab.count(css(".arrow:nth-of-type(1)[transform*='rotate(0)']")) == 1
  expect tab.count(css(".arrow:nth-of-type(2)[transform*='rotate(180)']")) == 1
}

test "a corner is eased in the glass, and stays sharp in the pen's line" {
  tab = open_empty_wall()
  drag(tab, [(200, 700), (400, 200), (600, 700)])
  tab.click("Pattern")
  top_of = (
    lines_at(tab, ".pencil")[0].map(it => it.y).min() else 0.0,
    lines_at(tab, ".glass")[0].map(it => it.y).min() else 0.0,
  )
  expect top_of.0 < 210.0 and top_of.0 + 3.0 < top_of.1 < 235.0
}

test "by day, the link is black and behind the face, and the glass has its unlit color" {
  tab = open_two_bars()
  tab.click("Daylight")
  tab.type("Walk past", "45")
  expect tab.attribute(css(".glass path:nth-child(2)"), "stroke") == "#f5a3c7"
  expect tab.attribute(css(".painted path:nth-child(2)"), "stroke") == "#1d1d21"

  // The link runs 36 mm back, so from 45 degrees it seems to be that much further right.
  link = lines_at(tab, ".painted path:first-child")[1]
  expect link.map(it => it.x).max() == 704.0
}

test "the pattern numbers its tubes as the list does" {
  tab = open_two_bars()
  tab.click("Blue")
  drag(tab, [(200, 600), (650, 600)])
  tab.click("Pattern")
  expect tab.texts(css(".end-number")) == ["1", "1", "2", "2"]
  expect tab.texts(css(".end-number[y='607']")) == ["1", "1"]
  expect tab.texts(css("tbody tr"))[0].starts_with("No. 1 Blue")
}
