// forced_faults.sh runs these on a copy of the page. There, a stroke that starts 451 mm down fails
// its measure, and a level one at 452 mm loses any link.
import test_tabs { BrowserTab, css }
import ./helpers { drag, lit_heights, lit_tubes, open_empty_wall, heights_at, spans, totals }

with test_tabs

const redraw = "1 stroke couldn't be bent, and is marked with stripes. Erase it and redraw it."
const no_links =
  "The strokes couldn't be linked, so only your pen's lines are shown. Undo, or erase a stroke."

fn open_bars(rows: [Int]) -> BrowserTab {
  tab = open_empty_wall()
  for y in rows { drag(tab, [(200, y), (500, y)]) }
  tab
}

fn erase(tab: BrowserTab, y: Int) {
  tab.click("Erase")
  drag(tab, [(300, y)])
}

fn striped_heights(tab: BrowserTab) -> List<Int> { heights_at(tab, ".unbent path:first-child") }

test "a stroke that's forced astray is striped, and the others are lit and listed" {
  tab = open_bars([300, 451, 500])
  for _ in 0..2 {
    expect lit_heights(tab) == [300, 500]
    expect spans(tab, ".unbent path:first-child", [200, 451, 500, 451])
    expect tab.texts(css("tbody tr")) == ["No. 1 Pink 2 0.60 m 0.44 m 1.04 m"]
    expect tab.is_visible(redraw)
    tab.reload()
  }

  erase(tab, 451)
  expect not tab.is_visible(redraw) and striped_heights(tab) == []
  expect lit_heights(tab) == [300, 500]
}

test "strokes that are forced astray are striped in every view, and counted" {
  tab = open_bars([451, 451])
  for view in ["Night", "Daylight", "Pattern"] {
    tab.click(view)
    expect striped_heights(tab) == [451, 451] and totals(tab) == ["0", "0", "0.00 m", "0.00 m"]
    expect tab.has_text(css(".alert"), "2 strokes couldn't be bent")
  }
}

test "wherever the stroke that's forced astray was drawn, the eraser takes just the tube that's shown" {
  rows: List<Int> = each([451, 300, 600], [300, 451, 600], [300, 600, 451])
  tab = open_bars(rows)
  tab.type("Longest tube", "600")
  tab.click("Erase")
  for number in 1..=2 {
    tab.click("Show only tube {number}")
    shown = lit_heights(tab)
    expect shown.size == 1 and striped_heights(tab) == []
    drag(tab, [(300, 200), (300, 700)])
    expect (shown + lit_heights(tab)).sorted() == [300, 600] and striped_heights(tab) == [451]
    tab.click("Undo")
  }
}

test "with a link forced to be lost, the pen's lines show, and Erase and Undo work" {
  tab = open_bars([300, 600, 452])
  expect tab.is_visible(no_links) and striped_heights(tab) == [300, 452, 600]
  expect lit_tubes(tab) == 0
  tab.click("Undo")
  expect not tab.is_visible(no_links) and striped_heights(tab) == []
  expect lit_heights(tab) == [300, 600]
  tab.click("Redo")
  tab.reload()
  erase(tab, 600)
  expect tab.is_visible(no_links) and striped_heights(tab) == [300, 452]
  erase(tab, 452)
  expect not tab.is_visible(no_links) and lit_heights(tab) == [300] and totals(tab)[0] == "1"
}

test "a mark stays with its shape, past a marked stroke that's forced astray" {
  tab = open_bars([451, 300, 600, 700])
  for _ in 0..2 {
    tab.press("n")
    tab.click("Own tube")
  }

  expect tab.is_visible(redraw) and totals(tab)[..2] == ["2", "1"]
  tab.click("Show only tube 2")
  expect lit_heights(tab) == [300]
  tab.click("Pattern")
  expect spans(tab, ".pencil", [200, 300, 500, 300])
}
