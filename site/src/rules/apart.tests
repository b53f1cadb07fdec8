import random
import ../drawing/drawing { Drawing }
import ../drawing/examples { Example }
import ../drawing/helpers as writing { all_eased, drawn, joined_up, typed }
import ../drawing/placing { find_room }
import ../drawing/shape { Line, Shape }
import ../drawing/stamps { Stamp }
import ./clash { clashes_in }
import ./glass { Glass }
import ./helpers { check_traced, measured_clashes, measured_covers, samples_of, strays, tangle }
import ./limits { LengthLimit }
import ./pose { Spot }
import ./sign { flat_tubes, make_tubes }

fn sign_of(shapes: [Shape], limits: Limits = Limits {}) -> List<Tube> {
  make_tubes(all_eased(Drawing { shapes }, limits.glass), limits)
}

// Both by the page's own measure, and by the slow one.
fn is_clear(tubes: [Tube]) -> Bool {
  clashes_in(tubes).is_empty() and measured_clashes(tubes, tubes[0].limits.glass).is_empty()
}

// The lit glass of each piece, as it's traced from the tube's first electrode.
fn lit_glass(tubes: [Tube]) -> List<List<Spot>> {
  var lit = List<List<Spot>>()
  for tube in tubes {
    var pose = tube.start()
    for section in tube.sections() {
      spots = pose.trace(section.run.bends)
      if section.is_face { lit.push(spots) }
    }
  }

  lit
}

fn reaches(line: [Spot], x: Int, y: Int) -> Bool {
  line.any(spot => (spot.x - F64(x)).hypot(spot.y - F64(y)) < 3.2)
}

fn red_bar() -> Shape { drawn(:red, [(300, 450), (900, 450)]) }

test "two strokes that cross are set at different depths, and neither stops short" (glass: Glass) {
  tubes = sign_of([red_bar(), drawn(:blue, [(600, 200), (600, 700)])], Limits { glass })
  [red, blue] = lit_glass(tubes) else panic("there should be two strokes")
  expect tubes.size == 2 and is_clear(tubes)
  expect reaches(red, 300, 450) and reaches(red, 900, 450)
  expect reaches(blue, 600, 200) and reaches(blue, 600, 700)
  expect red.all(a => blue.all(b => (a.z - b.z).abs() >= F64(glass.diameter)))
}

test "an elbow that would run into another stroke keeps out of it" {
  tubes = sign_of([red_bar(), drawn(:blue, [(600, 200), (600, 432)])])
  [red, blue] = lit_glass(tubes) else panic("there should be two strokes")
  expect tubes.size == 2 and is_clear(tubes)
  expect reaches(red, 300, 450) and reaches(red, 900, 450)
  expect reaches(blue, 600, 200) and reaches(blue, 600, 405)
}

test "a stroke that crosses itself passes over itself, and is lit without a break" (glass: Glass) {
  tubes =
    sign_of([drawn(:pink, [(300, 600), (800, 200), (800, 600), (300, 200)])], Limits { glass })
  [lit] = lit_glass(tubes) else panic("there should be one stroke")
  expect is_clear(tubes) and reaches(lit, 300, 600) and reaches(lit, 300, 200)
  depths = lit.filter(spot => reaches([spot], 550, 400)).map(spot => spot.z)
  expect (depths.max() else 0.0) - (depths.min() else 0.0) >= F64(glass.diameter)
}

test "a link whose two sides would meet is opened, and kept out of the wall" {
  tubes = sign_of([drawn(:pink, [(300, 450), (600, 450)]), drawn(:pink, [(636, 450), (936, 450)])])
  expect tubes.map(tube => tube.links.size) == [1] and is_clear(tubes)
}

test "links that would cross are set at different depths" {
  shapes: List<Shape> = [
    drawn(:red, [(100, 450), (400, 450)]),
    drawn(:red, [(800, 450), (1100, 450)]),
    drawn(:blue, [(600, 100), (600, 300)]),
    drawn(:blue, [(600, 600), (600, 800)]),
  ]
  tubes = sign_of(shapes)
  expect tubes.map(tube => tube.mounts[0].onward?.drop) == [0, 1] and is_clear(tubes)
}

test "a link goes round an electrode that's in its way" {
  shapes: List<Shape> = [
    drawn(:red, [(100, 450), (400, 450)]),
    drawn(:red, [(800, 450), (1100, 450)]),
    drawn(:blue, [(600, 100), (600, 432)]),
  ]
  tubes = sign_of(shapes)
  expect tubes.map(tube => tube.links.size) == [1, 0] and is_clear(tubes)
}

// The blue strokes' elbows make a fence across the red link.
test "a link that has no way through is given up, and its tube is divided" {
  fence = List.filled_by(21, i => drawn(:blue, [(600, 250 + 20 * i), (1100, 250 + 20 * i)]))
  reds: List<Shape> = [
    drawn(:red, [(100, 455), (400, 455)]),
    drawn(:red, [(1300, 465), (1400, 465)]),
  ]
  expect sign_of(reds).size == 1
  tubes = sign_of(reds + fence)
  expect tubes.count(tube => tube.group.color is :red) == 2 and is_clear(tubes)
}

test "strokes that only just fit in their tubes aren't cut, and one of them is set back" {
  shapes: List<Shape> = [
    drawn(:red, [(385, 450), (815, 450)]),
    drawn(:blue, [(600, 235), (600, 665)]),
  ]
  tubes = sign_of(shapes, Limits { length: 600 })
  expect tubes.size == 2 and is_clear(tubes) and tubes.all(tube => tube.length() <= 600_000)
  expect is_clear(sign_of(shapes))
}

test "a tangle doesn't use up the search, so the example beside it is cleared" {
  set_time_limit(120s)
  reds = List.filled(60, drawn(:red, [(100, 860), (700, 860)]))
  tubes = sign_of(reds + Example.bar.drawing().shapes)
  clashes = clashes_in(tubes)
  expect not clashes.is_empty() and clashes.all(clash => clash.at.y > 780.0 and clash.at.x < 780.0)
  expect measured_covers(tubes, :standard).all(cover => cover.at.y > 780.0 and cover.at.x < 780.0)
}

test "a stroke that fills its tube to the millimeter still passes over itself" {
  shape = drawn(:pink, [(300, 600), (800, 200), (800, 600), (300, 200), (450, 150), (450, 650)])
  flat = flat_tubes(all_eased(Drawing { shapes: [shape] }, :standard), Limits { length: 4000 })
  tubes = sign_of([shape], Limits { length: LengthLimit(flat[0].length().ceil_div(1000)) })
  expect tubes.size == 1 and is_clear(tubes)
}

test "no stroke stops short where that wouldn't clear it" {
  mounts = sign_of(List.filled(40, red_bar())).flat_map(tube => tube.mounts)
  left = mounts.filter(mount => mount.face.start.at.z == 0.0)
  expect left.size > 30 and left.all(mount => mount.run == mount.face.piece.run)
}

// The figures are for each sign as it lies flat: its tubes, and its lit glass and all of its glass
// in centimeters.
test "the examples and some words are clear, for little more glass than when they lay flat" {
  (drawing, count, lit, length) = each(
    (Example.bar.drawing(), 6, 639, 1019),
    (Example.cafe.drawing(), 5, 540, 810),
    (Example.hello.drawing(), 4, 548, 603),
    (typed("Rosie's Diner"), 4, 383, 685),
    (typed("VACANCY"), 4, 443, 621),
    (typed("Bakery"), 3, 386, 604),
  )
  tubes = sign_of(drawing.shapes)
  expect is_clear(tubes) and tubes.size <= count + 2
  expect tubes.sum(tube => tube.lit_length()) >= lit * 9000
  expect tubes.sum(tube => tube.length()) <= length * 12_500
}

test "no painted glass covers the examples, or words whose strokes end on each other" {
  drawing = each(
    Example.bar.drawing(),
    Example.cafe.drawing(),
    Example.hello.drawing(),
    typed("Happy Birthday"),
    typed("Room to rent"),
    typed("Dream big"),
  )
  tubes = sign_of(drawing.shapes)
  expect is_clear(tubes) and measured_covers(tubes, :standard).first()?.at == none
}

test "each picture is clear" (stamp: Stamp, glass: Glass) {
  expect is_clear(sign_of([find_room(Drawing {}, stamp.lines(), :pink)], Limits { glass }))
}

fn short_word(seed: u32) -> Text {
  var rng = random.new(seed)
  letters =
    "abcdefghijklmnopqrstuvwxyzABCDEFGHIJKLMNOPQRSTUVWXYZ0123456789&!?.,'-+/:éñüàô".chars.list()
  List.filled_by(1 + rng.below(10), _ => "{letters[rng.below(letters.size)]}").join("")
}

test "a short typed word is clear" (seed: u32) {
  expect clashes_in(sign_of(typed(short_word(seed)).shapes)).is_empty()
}

test "no painted glass covers a short typed word" (seed: u32) {
  expect measured_covers(sign_of(typed(short_word(seed)).shapes), :standard).first()?.at == none
}

test "a sign that's 2 mm clear when it lies flat is left as it is" (seed: u32, glass: Glass) {
  strokes = tangle(seed, 2, 800, glass)
  flat = flat_tubes(strokes, Limits { glass })
  if measured_clashes(flat, glass, spare: 2.0).is_empty() {
    expect make_tubes(strokes, Limits { glass }) == flat
  }
}

test "however a tangle is set apart, its glass keeps the rules" (
  seed: u32,
  glass: Glass,
  length: LengthLimit,
) {
  (strokes, limits) = (tangle(seed, 6, 300, glass), Limits { glass, length })
  (flat, tubes) = (flat_tubes(strokes, limits), make_tubes(strokes, limits))
  radius = glass.radius()
  for tube in tubes { check_traced(tube.spots(), limits) }
  expect samples_of(tubes).all(sample => sample.at.z >= -4.0 * radius)
  (before, after) = (lit_glass(flat), lit_glass(tubes))
  expect after.size == before.size
  for i, line in before {
    middle = line[min(6, line.size / 3)..line.size - min(6, line.size / 3)]
    expect is_near(after[i], line, radius / 2.0) and is_near(middle, after[i], radius / 2.0)
    expect after[i].size > 1
  }
}

test "small joined-up writing stays within three radii of the pen when it's set apart" (
  seed: u32,
  glass: Glass,
) {
  var rng = random.new(seed)
  word = rng.sample(["a", "e", "h", "i", "l", "m", "n", "r", "u", "w"], 3).join("")
  pen = joined_up(word, 0.1 + 0.6 * rng.float())
  tubes = sign_of([Shape { color: :red, lines: [Line(pen)] }], Limits { glass, length: 4000 })
  lit = lit_glass(tubes)[0].map(spot => spot.xy())
  expect max(strays(lit, pen), strays(pen, lit)) <= 3.0 * glass.radius()
}

fn is_near(spots: [Spot], others: [Spot], distance: F64) -> Bool {
  spots.all(spot => others.any(other => (other.xy() - spot.xy()).length() <= distance))
}
