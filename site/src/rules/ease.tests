import random
import vectors { vec2 }
import ./helpers { gap_in_radii, points, strays, tightest_radius, zigzag }
import ./pose { Spot }

fn spots_of(curve: Curve) -> List<Spot> {
  var pose = curve.start
  pose.trace(curve.run.bends)
}

fn eased(pen: [Point], glass: Glass) -> List<Point> {
  spots_of(ease(pen, glass)).map(spot => spot.xy())
}

test "a gentle curve is left as it was drawn" {
  arc = List.filled_by(80, i => vec2((F64(i) / 20.0).cos(), (F64(i) / 20.0).sin()) * 100.0)
  glass = eased(arc, :standard)
  expect strays(glass, arc) < 2.5 and strays(arc, glass) < 2.5
}

test "a corner is rounded about as tightly as the glass allows" {
  for glass in Glass.all {
    pen = points([(0, 0), (300, 0), (300, 300)])
    radius = tightest_radius(spots_of(ease(pen, glass)))
    expect glass.radius() - 0.01 <= radius <= glass.radius() * 1.2

    // A perfect quarter circle would miss the corner by 0.41 of its radius.
    expect strays(pen, eased(pen, glass)) < glass.radius() * 0.5
  }
}

test "a line that doubles back on itself keeps its height" {
  glass = eased(points([(0, 300), (0, 0), (0, 300)]), :standard)
  expect glass.any(point => point.y < 18.0)
  expect (glass[glass.size - 1] - vec2(0.0, 300.0)).length() < 5.0
}

test "a dot becomes one short step of glass" {
  expect ease(points([(40, 40)]), :standard).run.length == 4500
}

test "no scribble makes a bend that measures too tight" (pen: List<(u8, u8)>, glass: Glass) {
  scribble = points([(0, 0)] + pen.map(((x, y)) => (Int(x), Int(y))))
  expect tightest_radius(spots_of(ease(scribble, glass))) >= glass.radius() - 0.01
}

test "the glass stays near the pen, and reaches all of it" (pen: [(u8, u8); 6], glass: Glass) {
  scribble = points(pen.map(((x, y)) => (Int(x) * 3, Int(y) * 3)))
  line = eased(scribble, glass)
  expect strays(line, scribble) < glass.radius() * 3.0
  expect strays(scribble, line) < glass.radius() * 3.0
}

test "the glass keeps to a zigzag of any size" (seed: u32, glass: Glass) {
  var rng = random.new(seed)
  corners = zigzag(2 + rng.below(39), rng.below(3 * glass.tightest_radius), rng.below(160))
  expect gap_in_radii(points(corners), glass) <= 3.0
}

// Each scribble has its own longest stride, so that some are all tremor and some are all hairpins.
fn long_scribble(seed: u32, glass: Glass) -> List<Point> {
  var rng = random.new(seed), pen = points([(800, 450)])
  stride = 10.0 * glass.radius() * rng.float()
  for _ in 0..rng.below(60) {
    pen.push(pen[pen.size - 1] + vec2(rng.float() - 0.5, rng.float() - 0.5) * stride)
  }

  pen
}

test "the glass keeps to a long scribble of any size" (seed: u32, glass: Glass) {
  expect gap_in_radii(long_scribble(seed, glass), glass) <= 3.0
}

test "steering keeps to a guide that hasn't been relaxed at all" (seed: u32, glass: Glass) {
  pen = long_scribble(seed, glass)
  guide = respaced(pen, millimeters(step_length(glass)))
  for lead in [short_lead, longest_lead] {
    line = spots_of(follow(guide, glass, lead)).map(spot => spot.xy())
    expect max(strays(line, pen), strays(pen, line)) <= 3.0 * glass.radius()
  }
}

test "glass that's sent straight back turns round at once" {
  line = spots_of(follow(respaced(points([(0, 0), (90, 0), (0, 0)]), 4.5), :standard, short_lead))
  expect line.all(spot => spot.x <= 90.0 + 18.0 * 1.5)
  expect line[line.size - 1].length() <= 18.0 * 1.5
}

test "a short, dense zigzag doesn't end in a large hook" {
  expect gap_in_radii(points(zigzag(6, 6, 120)), :heavy) <= 3.0
  expect gap_in_radii(points(zigzag(10, 16, 110)), :heavy) <= 3.0
  expect gap_in_radii(points(zigzag(10, 18, 70)), :standard) <= 3.0
}

test "glass isn't kept if it goes too far, or if it stops short" {
  (short, long) = (points([(0, 0), (90, 0)]), points([(0, 0), (135, 0)]))
  expect ease(long, :standard).keeps_to(respaced(long, 4.5), most_drift)
  expect not ease(long, :standard).keeps_to(respaced(short, 4.5), most_drift)
  expect not ease(short, :standard).keeps_to(respaced(long, 4.5), most_drift)
}

test "glass that's steered by a line that isn't made of numbers doesn't pass its measure" {
  pen = [vec2(0.0, 0.0), vec2(F64.nan(), 0.0)]
  expect not follow(pen, :standard, longest_lead).keeps_to(pen, farthest_drift)
  expect ease(pen, :standard) fails Astray {}
}

// A search of seven million strokes took the second try to 2.82 radii at most, as this one does.
test "steering stays within its measure when it's turned round at the worst moment" {
  pen = [
    vec2(48.58007819592639, 54.715153585700115),
    vec2(56.40223951011153, 34.85905865529649),
    vec2(39.3137602912429, 41.56443288595208),
    vec2(20.633221460602638, 58.16648543566223),
    vec2(43.45266843428804, 35.011145982003086),
    vec2(46.00693329179486, 18.352805051045028),
    vec2(56.687507137306156, 3.044311919255846),
  ]
  guide = respaced(pen, 4.5)
  curve = follow(guide, :standard, longest_lead)
  expect curve.keeps_to(guide, farthest_drift) and not curve.keeps_to(guide, 2.8)
  expect strays(curve.line(), pen) <= 54.0
}

// Random strokes seldom come near the limit, so this keeps each nudge that makes a stroke worse.
test "a search for the worst stroke finds none that the second try would give up on" (seed: u32) {
  set_time_limit(120s)
  var rng = random.new(seed), worst = 0.0
  var pen = List.filled_by(5, _ => vec2(rng.float(), rng.float()) * 70.0)
  for _ in 0..100 {
    var nudged = copy pen
    nudged[rng.below(5)] += vec2(rng.float() - 0.5, rng.float() - 0.5) * 30.0 * rng.float()
    guide = respaced(nudged, 4.5)
    curve = follow(guide, :standard, longest_lead)
    expect curve.keeps_to(guide, farthest_drift)
    gap = strays(curve.line(), nudged)
    expect gap <= 54.0
    if gap >= worst { (pen, worst) = (nudged, gap) }
  }
}
