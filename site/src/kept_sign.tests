// Keeping the last sign that was replaced, and bringing it back.
import random
import test_tabs { BrowserTab, css, open_tab }
import ./drawing/drawing { Drawing }
import ./drawing/examples { Example }
import ./drawing/helpers as writing { bar_at }
import ./helpers {
  Stored, drag, lit_tubes, open_empty_wall, save_elsewhere, saved_in, totals, type_words,
}

with test_tabs

const offer = "Bring back my sign"

fn open_example(tab: BrowserTab, example: Example) {
  tab.click("Examples")
  tab.click(example.label)
}

test "a sign outlasts clearing, examples and a reload, and bringing it back can be undone" {
  tab = open_empty_wall()
  type_words(tab, "Rosie's Diner")
  rosie = saved_in(tab).drawing
  figures: List<Text> = ["4", "15", "3.71 m", "6.83 m"]
  expect rosie.lines().size == 19 and totals(tab) == figures
  tab.click("Clear the wall")
  for example in [Example.cafe, :hello] { open_example(tab, example) }
  tab.click("Clear the wall")
  tab.reload()
  expect lit_tubes(tab) == 0
  for _ in 0..2 {
    tab.click(offer)
    expect saved_in(tab).drawing == rosie and totals(tab) == figures
    tab.click("Undo")
    expect lit_tubes(tab) == 0
  }
}

test "the opening example isn't kept, and a sign that's brought back keeps the one it replaces" {
  tab = open_empty_wall()
  expect not tab.is_visible(offer)
  type_words(tab, "Rosie's Diner")
  rosie = saved_in(tab).drawing
  tab.click("Clear the wall")
  type_words(tab, "VACANCY")
  vacancy = saved_in(tab).drawing
  expect tab.is_visible(offer)
  tab.click(offer)
  expect saved_in(tab).drawing == rosie
  tab.reload()
  tab.click(offer)
  expect saved_in(tab).drawing == vacancy
}

type Move = draw | clear | example | bring_back | undo | redo | reload

// A step of history: the drawing that it leads to, and whether it replaces the whole sign.
data Jump { to: Drawing, replaces: Bool }

// The rule, in plain lists. Undo and Redo replace the sign if the step that they take did.
data Model { wall: Drawing, kept: Drawing? = none, back: List<Jump> = [], forth: List<Jump> = [] }

// Returns the jump that would take this one back.
fn Model.jump(edit self, jump: Jump) -> Jump {
  left = replace(edit @wall, jump.to)
  others = [Drawing {}, Example.bar.drawing(), Example.cafe.drawing(), Example.hello.drawing()]
  if jump.replaces and not others.has(left) { @kept = copy left }
  Jump { ..jump, to: left }
}

fn Model.step(edit self, jump: Jump) {
  if jump.to == @wall { return }
  undone = @jump(jump)
  @back.push(undone)
  @forth = []
}

fn make_move(tab: BrowserTab, edit model: Model, move: Move, y: Int) {
  match move {
    :draw => {
      drag(tab, [(200, y), (500, y)])
      drawn = Drawing { shapes: model.wall.shapes + [bar_at(y, :pink)] }
      model.step(Jump { to: drawn, replaces: false })
    }
    :clear => if tab.is_enabled("Clear the wall") {
      tab.click("Clear the wall")
      model.step(Jump { to: Drawing {}, replaces: true })
    }
    :example => {
      example = Example.all[y % Example.all.size]
      open_example(tab, example)
      model.step(Jump { to: example.drawing(), replaces: true })
    }
    :bring_back => if model.kept is some(kept) {
      tab.click(offer)
      model.step(Jump { to: kept, replaces: true })
    }
    :undo => if model.back.pop() is some(jump) {
      tab.click("Undo")
      undone = model.jump(jump)
      model.forth.push(undone)
    }
    :redo => if model.forth.pop() is some(jump) {
      tab.click("Redo")
      undone = model.jump(jump)
      model.back.push(undone)
    }
    :reload => {
      tab.reload()
      (model.back, model.forth) = ([], [])
    }
  }
}

// Whatever the moves were, it ends by fetching the kept sign after a reload.
fn check_moves(moves: [Move]) {
  tab = open_empty_wall()
  var model = Model { wall: Example.bar.drawing() }
  model.step(Jump { to: Drawing {}, replaces: true })
  for i, move in moves + [:reload, :bring_back] {
    make_move(tab, edit model, move, 100 + 10 * i)
    expect tab.is_visible(offer) == (model.kept is not none)
    expect saved_in(tab).drawing == model.wall
  }
}

// A run takes seconds, so the seeds are few.
test "the last sign of one's own that was replaced can always be brought back" {
  set_time_limit(120s)
  var rng = random.new(each(0..8))
  check_moves(List.filled_by(24, _ => Move.all[rng.below(Move.all.size)]))
}

test "Undo and Redo keep a sign that they replace, and not one that they only edit" {
  set_time_limit(120s)
  moves: List<Move> = each(
    [:draw, :clear, :draw, :bring_back, :undo],
    [:draw, :clear, :draw, :bring_back, :undo, :redo],
    [:draw, :clear, :draw, :clear, :undo, :undo, :undo, :redo],
    [:draw, :clear, :draw, :draw, :undo, :undo, :redo, :redo],
    [:draw, :clear, :undo, :undo],
    [:example, :draw, :example, :reload, :clear],
  )
  check_moves(moves)
}

test "a sign that was saved before any was kept opens, and can be kept even if it's too full" {
  set_time_limit(120s)
  dots = List.filled_by(151, i => `[{"x":` + "{100 + 9 * i}" + `,"y":100}]`).join(",")
  tab = open_tab("/")
  tab.store(
    :local,
    "sign",
    `{"drawing":{"shapes":[{"color":"red","lines":[`
      + dots
      + `]}]},`
      + `"limits":{"glass":"fine","length":900}}`,
  )
  tab.reload()
  before = totals(tab)
  expect tab.texts(css(".limit")) == ["0.90 m"] and not tab.is_visible(offer)
  for label in ["Clear the wall", offer] { tab.click(label) }
  expect totals(tab) == before and saved_in(tab).drawing.lines().size == 151
}

test "another tab's sign is kept, and brought back, whether or not it has been heard of" {
  (tab, is_heard) = (open_tab("/"), each(true, false))
  save_elsewhere(tab, [bar_at(700, :blue)], is_heard: is_heard)
  tab.click("Clear the wall")
  expect saved_in(tab).kept?.shapes == [bar_at(700, :blue)]

  (red, green) =
    (Drawing { shapes: [bar_at(100, :red)] }, Drawing { shapes: [bar_at(200, :green)] })
  save_elsewhere(tab, red.shapes, kept: green, is_heard: is_heard)
  tab.click(offer)
  expect saved_in(tab) == Stored { drawing: green, kept: red }
}

test "when the browser can't save, a cleared sign can be brought back, or is there after a reload" {
  tab = open_empty_wall()
  drag(tab, [(200, 300), (500, 300)])
  tab.set_storage_full(true)
  for label in ["Clear the wall", offer] { tab.click(label) }
  expect lit_tubes(tab) == 1
  tab.click("Clear the wall")
  tab.reload()
  expect lit_tubes(tab) == 1
}
