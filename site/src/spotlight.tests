import test_tabs { BrowserTab }
import ./helpers { drag, open_empty_wall, rows }

with test_tabs

fn saved(tab: BrowserTab) -> Text? { tab.stored(:local, "sign") }

test "with one tube shown, Move takes it where a hidden stroke crosses, and nothing elsewhere" {
  tab = open_empty_wall()
  tab.click(each("Night", "Pattern"))
  tab.click("Red")
  drag(tab, [(300, 450), (900, 450)])
  tab.click("Blue")
  drag(tab, [(600, 200), (600, 700)])
  before = saved(tab)
  tab.click("Move")
  tab.click("Show only tube 1")
  drag(tab, [(600, 250), (700, 250)])
  expect saved(tab) == before and not tab.is_visible("Delete")

  drag(tab, [(600, 450)])
  tab.press("delete")
  expect rows(tab) == ["No. 1 Blue 1 0.50 m 0.16 m 0.66 m"]

  // The drag was no step, so the one before deleting was drawing the blue.
  for _ in 0..2 { tab.click("Undo") }
  expect rows(tab) == ["No. 1 Red 1 0.60 m 0.16 m 0.76 m"]
}

test "a hidden piece of a cut stroke is bare wall, and the piece that's shown holds all of it" {
  tab = open_empty_wall()
  drag(tab, [(100, 100), (1500, 100), (1500, 800), (100, 800)])
  expect rows(tab).size == 2 and rows(tab).all(row => row.ends_with("1.88 m"))
  before = saved(tab)
  tab.click("Show only tube 1")
  for tool in ["Move", "Erase"] {
    tab.click(tool)
    drag(tab, [(400, 800)])
    expect saved(tab) == before and not tab.is_visible("Delete")
  }

  drag(tab, [(400, 100)])
  expect tab.is_visible("Write your name here")
}
