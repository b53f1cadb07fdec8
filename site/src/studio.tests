import random
import test_tabs { BrowserTab, css, open_tab }
import ./drawing/helpers as writing { all_eased, joined_up }
import ./drawing/pen { finish_stroke }
import ./drawing/shape { Line }
import ./helpers {
  Stored, drag, lit_tubes, open_empty_wall, lines_at, open_saved, save_elsewhere, saved_in, totals,
  type_words,
}
import ./rules/color { Color }
import ./rules/helpers as rules { points, strays, zigzag }
import ./rules/pose { Point }

with test_tabs

fn dragged(places: [(Int, Int)], glass: Glass) -> BrowserTab {
  tab = open_empty_wall()
  tab.click("{glass.diameter} mm")
  tab.type("Longest tube", "4000")
  drag(tab, places)
  tab
}

// How far the page's one line of light gets from the pen's line, or that from it. That's from the
// front, since glass at other depths shifts in the other views.
fn gap(tab: BrowserTab, pen: [Point]) -> F64 {
  expect lines_at(tab, ".lit path").size == 1
  tab.click("Pattern")
  [lit] = lines_at(tab, ".glass") else panic("the stroke should be in one piece")
  max(strays(lit, pen), strays(pen, lit))
}

fn gap_after_reload(pen: [Point], glass: Glass) -> F64 {
  shapes = [Shape { color: :pink, lines: [Line(pen)] }]
  tab = open_saved(Drawing { shapes }, Limits { glass, length: 4000 })
  tab.reload()
  gap(tab, pen)
}

test "a zigzag that's drawn is lit from end to end" {
  set_time_limit(120s)
  (long, short) = (zigzag(30, 30, 120), zigzag(24, 30, 110))
  expect gap(dragged(long, :standard), points(long)) <= 54.0
  expect gap(dragged(short, :heavy), points(short)) <= 75.0
}

test "a zigzag that was saved is lit from end to end" {
  (narrow, wide) = (points(zigzag(30, 25, 100)), points(zigzag(30, 40, 110)))
  expect gap_after_reload(narrow, :standard) <= 54.0
  expect gap_after_reload(wide, :heavy) <= 75.0
}

test "a small word in joined-up writing is lit from end to end" {
  (small, larger) = (joined_up("minimum", 0.35), joined_up("minimum", 0.5))
  expect gap_after_reload(small, :slim) <= 45.0
  expect gap_after_reload(larger, :standard) <= 54.0
}

test "a stroke that was saved lights up, though it comes back exactly the way it went" {
  line = finish_stroke(points([(213, 216), (226, 225), (343, 348), (226, 225), (213, 216)]))
  expect gap_after_reload(line, :standard) <= 54.0
}

test "a corner that has room is just rounded" {
  corner = [(300, 300), (600, 300), (600, 600)]
  tab = dragged(corner, :heavy)
  expect lit_tubes(tab) == 1 and gap(tab, points(corner)) <= 12.0
}

fn bar_at(y: Int, color: Color) -> Shape {
  Shape { color, lines: [Line(points([(200, y), (500, y)]))] }
}

// Leaves a pink bar picked at 300 mm, which Undo would move up by 20 and Redo down.
fn make_history(tab: BrowserTab) {
  save_elsewhere(tab, [bar_at(280, :pink)])
  for key in ["n", "shift+down", "shift+down", "control+z", "n"] { tab.press(key) }
}

type Step = write | add | erase | nudge | mark | delete | undo | redo | clear_and_undo

test "no step loses another tab's stroke, whether or not it has been heard of" {
  set_time_limit(120s)
  (tab, is_heard) = (open_tab("/"), each(true, false))
  for step in Step.all {
    make_history(tab)
    save_elsewhere(tab, [bar_at(700, :blue), bar_at(300, :pink)], is_heard: is_heard)
    match step {
      :write | :erase => {
        tab.press(if step is :write { "w" } else { "e" })
        drag(tab, [(300, 300)])
      }
      :add => tab.click("Add heart")
      :nudge => tab.press("shift+up")
      :mark => tab.click("Own tube")
      :delete => tab.press("delete")
      :undo => tab.press("control+z")
      :redo => tab.press("control+y")
      :clear_and_undo => for label in ["Clear the wall", "Undo"] { tab.click(label) }
    }

    shapes = saved_in(tab).drawing.shapes
    expect shapes.first() == bar_at(700, :blue)
    expect match step {
      :write | :add => shapes.size == 3
      :erase | :delete => shapes.size == 1
      :nudge => shapes[1..] == [bar_at(280, :pink)]
      :mark => shapes[1..] == [Shape { ..bar_at(300, :pink), has_own_tube: true }]
      :undo | :redo | :clear_and_undo => shapes[1..] == [bar_at(300, :pink)]
    }
  }
}

test "Undo and Redo outlast another tab's choice of glass or limit, and leave it alone" {
  set_time_limit(120s)
  (tab, is_heard) = (open_tab("/"), each(true, false))
  for limits in [Limits { glass: :heavy }, Limits { length: 900 }] {
    for (key, y) in [("control+z", 280), ("control+y", 320)] {
      make_history(tab)
      save_elsewhere(tab, [bar_at(300, :pink)], limits: limits, is_heard: is_heard)
      tab.press(key)
      expect saved_in(tab) == Stored { drawing: Drawing { shapes: [bar_at(y, :pink)] }, limits }
    }
  }
}

// Two or three shapes, made from two bars in two colors, so that most strokes have a copy: in
// another color, another shape or their own. A limit of 0.6 m gives each stroke a tube.
test "the eraser takes the strokes of the tube that's shown, whatever copies of them there are" {
  set_time_limit(120s)
  var rng = random.new(each(0..6))
  shapes = List.filled_by(2 + rng.below(2), _ => Shape {
    color: Color.all[rng.below(2)],
    lines: List.filled_by(1 + rng.below(2), _ => bar_at(300 + 100 * rng.below(2), :red).lines[0]),
  })

  (tab, chosen) = (open_tab("/"), Limits { length: each(600, 4000) })
  made = make_tubes(all_eased(Drawing { shapes }, :standard), chosen)
  tab.click("Erase")
  for i, tube in made {
    save_elsewhere(tab, shapes, limits: chosen)
    tab.click("Show only tube {i + 1}")
    drag(tab, [(300, 200), (300, 500)])
    var hidden = strokes_in(shapes)
    for index in tube.pieces().map(piece => piece.span.stroke).sorted().reversed() {
      hidden.remove(index)
    }

    expect strokes_in(saved_in(tab).drawing.shapes) == hidden
  }

  // With no tube chosen, every copy is in sight.
  save_elsewhere(tab, shapes, limits: chosen)
  drag(tab, [(300, 200), (300, 500)])
  expect saved_in(tab).drawing.shapes == []
}

fn strokes_in(shapes: [Shape]) -> List<(Color, Line)> {
  shapes.flat_map(shape => shape.lines.map(line => (shape.color, line)))
}

const offer = "Bring back my sign"

fn open_example(tab: BrowserTab, example: Example) {
  tab.click("Examples")
  tab.click(example.label)
}

test "a sign outlasts clearing, examples and a reload, and bringing it back can be undone" {
  tab = open_empty_wall()
  type_words(tab, "Rosie's Diner")
  rosie = saved_in(tab).drawing
  figures: List<Text> = ["4", "15", "3.71 m", "6.83 m"]
  expect rosie.lines().size == 19 and totals(tab) == figures
  tab.click("Clear the wall")
  for example in [Example.cafe, :hello] { open_example(tab, example) }
  tab.click("Clear the wall")
  tab.reload()
  expect lit_tubes(tab) == 0
  for _ in 0..2 {
    tab.click(offer)
    expect saved_in(tab).drawing == rosie and totals(tab) == figures
    tab.click("Undo")
    expect lit_tubes(tab) == 0
  }
}

test "the opening example isn't kept, and a sign that's brought back keeps the one it replaces" {
  tab = open_empty_wall()
  expect not tab.is_visible(offer)
  type_words(tab, "Rosie's Diner")
  rosie = saved_in(tab).drawing
  tab.click("Clear the wall")
  type_words(tab, "VACANCY")
  vacancy = saved_in(tab).drawing
  expect tab.is_visible(offer)
  tab.click(offer)
  expect saved_in(tab).drawing == rosie
  tab.reload()
  tab.click(offer)
  expect saved_in(tab).drawing == vacancy
}

type Move = draw | clear | example | bring_back | undo | redo | reload

// A step of history: the drawing that it leads to, and whether it replaces the whole sign.
data Jump { to: Drawing, replaces: Bool }

// The rule, in plain lists. Undo and Redo replace the sign if the step that they take did.
data Model { wall: Drawing, kept: Drawing? = none, back: List<Jump> = [], forth: List<Jump> = [] }

// Returns the jump that would take this one back.
fn Model.jump(edit self, jump: Jump) -> Jump {
  left = replace(edit @wall, jump.to)
  others = [Drawing {}, Example.bar.drawing(), Example.cafe.drawing(), Example.hello.drawing()]
  if jump.replaces and not others.has(left) { @kept = copy left }
  Jump { ..jump, to: left }
}

fn Model.step(edit self, jump: Jump) {
  if jump.to == @wall { return }
  undone = @jump(jump)
  @back.push(undone)
  @forth = []
}

fn make_move(tab: BrowserTab, edit model: Model, move: Move, y: Int) {
  match move {
    :draw => {
      drag(tab, [(200, y), (500, y)])
      drawn = Drawing { shapes: model.wall.shapes + [bar_at(y, :pink)] }
      model.step(Jump { to: drawn, replaces: false })
    }
    :clear => if tab.is_enabled("Clear the wall") {
      tab.click("Clear the wall")
      model.step(Jump { to: Drawing {}, replaces: true })
    }
    :example => {
      example = Example.all[y % Example.all.size]
      open_example(tab, example)
      model.step(Jump { to: example.drawing(), replaces: true })
    }
    :bring_back => if model.kept is some(kept) {
      tab.click(offer)
      model.step(Jump { to: kept, replaces: true })
    }
    :undo => if model.back.pop() is some(jump) {
      tab.click("Undo")
      undone = model.jump(jump)
      model.forth.push(undone)
    }
    :redo => if model.forth.pop() is some(jump) {
      tab.click("Redo")
      undone = model.jump(jump)
      model.back.push(undone)
    }
    :reload => {
      tab.reload()
      (model.back, model.forth) = ([], [])
    }
  }
}

// Whatever the moves were, it ends by fetching the kept sign after a reload.
fn check_moves(moves: [Move]) {
  tab = open_empty_wall()
  var model = Model { wall: Example.bar.drawing() }
  model.step(Jump { to: Drawing {}, replaces: true })
  for i, move in moves + [:reload, :bring_back] {
    make_move(tab, edit model, move, 100 + 10 * i)
    expect tab.is_visible(offer) == (model.kept is not none)
    expect saved_in(tab).drawing == model.wall
  }
}

// A run takes seconds, so the seeds are few.
test "the last sign of one's own that was replaced can always be brought back" {
  set_time_limit(120s)
  var rng = random.new(each(0..8))
  check_moves(List.filled_by(24, _ => Move.all[rng.below(Move.all.size)]))
}

test "Undo and Redo keep a sign that they replace, and not one that they only edit" {
  set_time_limit(120s)
  moves: List<Move> = each(
    [:draw, :clear, :draw, :bring_back, :undo],
    [:draw, :clear, :draw, :bring_back, :undo, :redo],
    [:draw, :clear, :draw, :clear, :undo, :undo, :undo, :redo],
    [:draw, :clear, :draw, :draw, :undo, :undo, :redo, :redo],
    [:draw, :clear, :undo, :undo],
    [:example, :draw, :example, :reload, :clear],
  )
  check_moves(moves)
}

test "a sign that was saved before any was kept opens, and can be kept even if it's too full" {
  set_time_limit(120s)
  dots = List.filled_by(151, i => `[{"x":` + "{100 + 9 * i}" + `,"y":100}]`).join(",")
  tab = open_tab("/")
  tab.store(
    :local,
    "sign",
    `{"drawing":{"shapes":[{"color":"red","lines":[`
      + dots
      + `]}]},`
      + `"limits":{"glass":"fine","length":900}}`,
  )
  tab.reload()
  before = totals(tab)
  expect tab.texts(css(".limit")) == ["0.90 m"] and not tab.is_visible(offer)
  for label in ["Clear the wall", offer] { tab.click(label) }
  expect totals(tab) == before and saved_in(tab).drawing.lines().size == 151
}

test "another tab's sign is kept, and brought back, whether or not it has been heard of" {
  (tab, is_heard) = (open_tab("/"), each(true, false))
  save_elsewhere(tab, [bar_at(700, :blue)], is_heard: is_heard)
  tab.click("Clear the wall")
  expect saved_in(tab).kept?.shapes == [bar_at(700, :blue)]

  (red, green) =
    (Drawing { shapes: [bar_at(100, :red)] }, Drawing { shapes: [bar_at(200, :green)] })
  save_elsewhere(tab, red.shapes, kept: green, is_heard: is_heard)
  tab.click(offer)
  expect saved_in(tab) == Stored { drawing: green, kept: red }
}

test "when the browser can't save, a cleared sign can be brought back, or is there after a reload" {
  tab = open_empty_wall()
  drag(tab, [(200, 300), (500, 300)])
  tab.set_storage_full(true)
  for label in ["Clear the wall", offer] { tab.click(label) }
  expect lit_tubes(tab) == 1
  tab.click("Clear the wall")
  tab.reload()
  expect lit_tubes(tab) == 1
}
