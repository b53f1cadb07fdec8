// Tabs that share one sign.
import test_tabs { BrowserTab, open_tab }
import ./drawing/drawing { Drawing }
import ./drawing/helpers as writing { bar_at }
import ./drawing/shape { Shape }
import ./helpers {
  Stored, begin_drag, drag, lit_tubes, open_empty_wall, open_picked_slash, save_elsewhere, saved_in,
  spans,
}
import ./rules/limits { Limits }

with test_tabs

test "two tabs share the sign, and neither can undo the other's work" {
  first = open_empty_wall()
  second = open_tab("/")
  begin_drag(first, [(200, 300), (500, 300)])
  drag(second, [(200, 400), (500, 400)])
  expect first.is_disabled("Undo")
  first.pointer_up()
  expect spans(second, ".lit path", [200, 300, 500, 400])
}

test "a cleared sign can still be brought back after another tab has chosen other glass" {
  first = open_empty_wall()
  open_tab("/").click("8 mm")
  expect first.is_enabled("Undo")
  first.click("Undo")
  expect lit_tubes(first) > 3 and first.attribute("8 mm", "aria-pressed") == "true"
}

test "a new stroke doesn't wipe out one from another tab that hasn't been heard of yet" {
  tab = open_empty_wall()
  saved = `{"drawing":{"shapes":[{"color":"pink","lines":[[{"x":100,"y":100}]]}]}}`
  tab.store(:local, "sign", saved, is_heard: false)
  drag(tab, [(200, 300), (500, 300)])
  expect spans(tab, ".lit path", [100, 100, 500, 300])
}

test "a shape that another tab takes away mid-drag isn't brought back" {
  tab = open_picked_slash()
  other = open_tab("/")
  begin_drag(tab, [(600, 400), (700, 600)])
  other.click("Clear the wall")
  drag(other, [(100, 100), (300, 100)])
  tab.pointer_up()
  expect spans(tab, ".lit path", [100, 100, 300, 100]) and not tab.is_visible("Delete")
}

// Leaves a pink bar picked at 300 mm, which Undo would move up by 20 and Redo down.
fn make_history(tab: BrowserTab) {
  save_elsewhere(tab, [bar_at(280, :pink)])
  for key in ["n", "shift+down", "shift+down", "control+z", "n"] { tab.press(key) }
}

type Step = write | add | erase | nudge | mark | delete | undo | redo | clear_and_undo

test "no step loses another tab's stroke, whether or not it has been heard of" {
  set_time_limit(120s)
  (tab, is_heard) = (open_tab("/"), each(true, false))
  for step in Step.all {
    make_history(tab)
    save_elsewhere(tab, [bar_at(700, :blue), bar_at(300, :pink)], is_heard: is_heard)
    match step {
      :write | :erase => {
        tab.press(if step is :write { "w" } else { "e" })
        drag(tab, [(300, 300)])
      }
      :add => tab.click("Add heart")
      :nudge => tab.press("shift+up")
      :mark => tab.click("Own tube")
      :delete => tab.press("delete")
      :undo => tab.press("control+z")
      :redo => tab.press("control+y")
      :clear_and_undo => for label in ["Clear the wall", "Undo"] { tab.click(label) }
    }

    shapes = saved_in(tab).drawing.shapes
    expect shapes.first() == bar_at(700, :blue)
    expect match step {
      :write | :add => shapes.size == 3
      :erase | :delete => shapes.size == 1
      :nudge => shapes[1..] == [bar_at(280, :pink)]
      :mark => shapes[1..] == [Shape { ..bar_at(300, :pink), has_own_tube: true }]
      :undo | :redo | :clear_and_undo => shapes[1..] == [bar_at(300, :pink)]
    }
  }
}

test "Undo and Redo outlast another tab's choice of glass or limit, and leave it alone" {
  set_time_limit(120s)
  (tab, is_heard) = (open_tab("/"), each(true, false))
  for limits in [Limits { glass: :heavy }, Limits { length: 900 }] {
    for (key, y) in [("control+z", 280), ("control+y", 320)] {
      make_history(tab)
      save_elsewhere(tab, [bar_at(300, :pink)], limits: limits, is_heard: is_heard)
      tab.press(key)
      expect saved_in(tab) == Stored { drawing: Drawing { shapes: [bar_at(y, :pink)] }, limits }
    }
  }
}
