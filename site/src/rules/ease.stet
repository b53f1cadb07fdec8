// Turns a pen stroke into glass, in two stages. The line is first relaxed wherever it's too tight,
// and then a run of glass is steered along it. Only the looks depend on the first stage. Steering
// can't make a bend that's too tight, whatever it's asked to follow, and the relaxed line is given
// up if it leads the glass astray.
import math { pi }
import vectors { Vec2 }
import ./glass { Glass }
import ./line { is_within, length_of, respaced, stays_near, stays_within, turn_at }
import ./pose { Point, Pose }
import ./run { Microns, Run, millimeters, too_much_glass }

const steps_per_radius = 4
const radii_per_step = 1.0 / F64(steps_per_radius)
const most_rounds = 60

// The line is relaxed a little more than it has to be, which leaves the glass room to follow it.
const slack = 1.04

// These count points from the tip of a hairpin. Its width is measured at the first, its arms move
// most at the second, and they rejoin the pen's line at the third.
const hairpin_throat = 6
const hairpin_shoulder = 4
const hairpin_reach = 26

// How far ahead the glass aims, in bend radii. The longest lead is more than 1, or the glass could
// circle a point forever. It's also short enough that when the next target is behind, a turn right
// round stays within 2.87 of either that target or the last.
const short_lead = 0.375
const longest_lead = 1.4

// How far relaxing may take the glass from the pen's line, in bend radii. Three are allowed, but a
// hook of more than two already looks wrong.
const most_drift = 2.0

// How far any glass may go. It's only measured at each step, so half a step is kept in hand.
const farthest_drift = 3.0 - radii_per_step / 2.0

// The glass needs fewer steps than this to reach a target: 26 make a full circle, and 19 the
// longest arc from there. So this only makes sure that steering ends.
const most_steps_per_target = 64

// To clear a clash, glass may stop this many steps short, and sway this many radii to one side.
pub const most_setback = 6
pub const most_sway = 0.25

// That's only allowed while it's this near the pen's line, which keeps it within three radii.
const drift_with_leeway = 2.5

// How many steps a stroke can spare at each end, and whether it has room to sway.
pub data Leeway { setback: Setback = 0, can_sway: Bool = false }
pub type Setback = Int where 0 <= it <= most_setback

// Glass that lies flat on the face of the sign, in one or more steps of equal length.
pub type Curve {
  pub readonly start: Pose,
  pub readonly run: Run,
  pub readonly leeway: Leeway = Leeway {},
}
  claim not @run.bends.is_empty() and is_in_steps(@run)

pub spec fn is_in_steps(run: Run) -> Bool {
  run.is_flat()
    and run.length == run.bends.size * step_length(run.glass)
    and every bend in run.bends { bend.length == step_length(run.glass) }
}

pub fn step_length(glass: Glass) -> Microns { glass.tightest_radius * 1000 / steps_per_radius }

// Whether the end of each step is within 2⅞ bend radii of a point of the pen's line, and points all
// along that line are within 2 of the end of a step. Steps are a quarter of a radius long, and the
// points are about as close, so what lies between them is within three radii too.
pub spec fn Curve.is_true_to(self, points: [Point]) -> Bool {
  opaque

  require not points.is_empty()

  pen = respaced(points, millimeters(step_length(@run.glass)))
  is_within(@line(), pen, 2.875 * @run.glass.radius())
    and is_within(pen, @line(), 2.0 * @run.glass.radius())
    and @has_its_leeway(pen)
}

// Whether it would still be within three radii, after stopping short and swaying as far as it may.
spec fn Curve.has_its_leeway(self, pen: [Point]) -> Bool {
  (line, setback, drift) = (@line(), @leeway.setback, 2.5 * @run.glass.radius())
  3 * setback < line.size
    and (setback == 0 or is_within(pen, line[setback..line.size - setback], drift))
    and if @leeway.can_sway { is_within(line, pen, drift) }
}

pub fn ease(points: [Point], glass: Glass) -> Curve fails Astray {
  require not points.is_empty()
  claim if succeeds { result.run.glass == glass and result.is_true_to(points) }
  claim terminates
  claim never panics except [too_much_glass]

  pen = respaced(points, millimeters(step_length(glass)))
  curve = follow(relaxed(pen, glass), glass, short_lead)
  if curve.keeps_to(pen, most_drift) {
    proof stays_within(curve.line(), pen, 2.0 * glass.radius(), 2.875 * glass.radius())
    return curve.with_leeway(pen)
  }

  // The pen's own line still has its corners, so the glass needs all the warning that it can get.
  direct = follow(pen, glass, longest_lead)
  if not direct.keeps_to(pen, farthest_drift) { went_astray() }
  direct.with_leeway(pen)
}

// A stroke always keeps at least a third of its steps, so that none goes dark.
fn Curve.with_leeway(self, pen: [Point]) -> Curve {
  require not pen.is_empty()
  claim identical(result, Curve { ..self, leeway: result.leeway }) and result.has_its_leeway(pen)

  (line, drift) = (@line(), drift_with_leeway * @run.glass.radius())
  can_sway = stays_near(line, pen, drift)
  for setback in reverse 1..=min(most_setback, (line.size - 1) / 3) {
    if stays_near(pen, line[setback..line.size - setback], drift) {
      return Curve { ..self, leeway: Leeway { setback, can_sway } }
    }
  }

  Curve { ..self, leeway: Leeway { can_sway } }
}

// The glass couldn't be kept to the pen's line.
pub data Astray {}

// The comment on `longest_lead` says why no stroke should come to this.
fn went_astray() -> never { fail Astray {} }

// Whether the glass stays within `drift` bend radii of the pen's line, and reaches all of it.
fn Curve.keeps_to(self, pen: [Point], drift: F64) -> Bool {
  require not pen.is_empty()

  (line, radius) = (@line(), @run.glass.radius())
  stays_near(line, pen, drift * radius) and stays_near(pen, line, most_drift * radius)
}

// Where the glass starts, and where it is after each step.
fn Curve.line(self) -> List<Point> {
  claim not result.is_empty()

  var pose = copy @start
  pose.trace(@run.bends).map(spot => spot.xy())
}

fn relaxed(pen: [Point], glass: Glass) -> List<Point> {
  require pen.size >= 2
  claim result.size >= 2

  spacing = millimeters(step_length(glass))
  var guide: List<Point> = pen
  for _ in 0..most_rounds {
    sharpest = length_of(guide) / F64(guide.size - 1) / glass.radius()
    tips = tight_tips(guide, sharpest)
    if tips.is_empty() { break }
    for tip in tips { open_hairpin(edit guide, tip, glass.radius()) }
    for _ in 0..4 { round_corners(edit guide, sharpest / slack) }
    guide = respaced(guide, spacing)
  }

  guide
}

// The sharpest point of each bend that turns by more than `sharpest` at one point.
fn tight_tips(guide: [Point], sharpest: F64) -> List<Size> {
  claim every tip in result { 0 < tip < guide.size - 1 }

  var turns = List.filled(guide.size, 0.0), tips = List<Size>()
  for i in 1..guide.size - 1 { turns[i] = turn_at(guide, i).abs() }
  for i in 1..guide.size - 1 {
    turn = turns[i]
    if turn <= sharpest { continue }
    nearby = turns[max(i - 3, 0)..min(i + 4, turns.size)]
    if nearby.all(other => other <= turn) { tips.push(i) }
  }

  tips
}

// Rounding alone would eat a narrow hairpin away, such as the stem of a handwritten i. So its two
// arms are nudged apart, until there's room to turn between them.
fn open_hairpin(edit guide: List<Point>, tip: Size, radius: F64) {
  require 0 < tip < guide.size - 1
  claim guide.size == old guide.size

  reach = min(hairpin_throat, min(tip, guide.size - 1 - tip))
  (before, after) = (guide[tip - reach], guide[tip + reach])
  needed = 2.0 * radius * (F64(reach) / F64(steps_per_radius)).sin()
  if (after - before).length() >= needed { return }

  outward = (guide[tip] - before.mix(after, 0.5)).normalize_or_zero()
  across = outward.perpendicular() * if turn_at(guide, tip) < 0.0 { -1.0 } else { 1.0 }
  nudge = across * (min(needed - (after - before).dot(across), radius) * 0.12)
  for distance in 1..hairpin_reach {
    shift = nudge * share_of_nudge(distance)
    if tip + distance < guide.size { guide[tip + distance] += shift }
    if distance <= tip { guide[tip - distance] -= shift }
  }
}

// This rises quickly to 1 and fades slowly, so that a hairpin opens to a teardrop and not a knob.
fn share_of_nudge(distance: Int) -> F64 {
  if distance < hairpin_shoulder {
    return (pi / 2.0 * F64(distance) / F64(hairpin_shoulder)).sin()
  }

  faded = F64(distance - hairpin_shoulder) / F64(hairpin_reach - hairpin_shoulder)
  0.5 + 0.5 * (pi * faded).cos()
}

// Pulls in each point that turns too sharply. Its neighbors give way a little, which keeps the
// corner from shrinking as far.
fn round_corners(edit guide: List<Point>, sharpest: F64) {
  claim guide.size == old guide.size

  for i in 1..guide.size - 1 {
    turn = turn_at(guide, i).abs()
    if turn <= sharpest { continue }
    pull = (guide[i - 1].mix(guide[i + 1], 0.5) - guide[i]) * (1.0 - sharpest / turn)
    guide[i] += pull * 0.6
    guide[i - 1] -= pull * 0.2
    guide[i + 1] -= pull * 0.2
  }
}

// Steers glass along the guide a step at a time, always toward a point that's about `lead` radii
// ahead. That target only moves on once the glass has come near it, so the glass reaches all of the
// guide and can't be left behind. Even a dot gets one step.
fn follow(guide: [Point], glass: Glass, lead: F64) -> Curve {
  require guide.size >= 2
  claim result.run.glass == glass

  step = step_length(glass)
  last = guide.size - 1
  opening = guide[1] - guide[0]
  start = Pose.on_face(guide[0], opening.y.atan2(opening.x))
  var run = Run(glass), pose = start
  for target in 1..guide.size {
    invariant run.glass == glass and is_in_steps(run) and (target <= last or run.bends.size > 0)

    for taken in 0..most_steps_per_target {
      invariant run.glass == glass and is_in_steps(run) and (taken == 0 or run.bends.size > 0)

      aim = seen_from(pose, guide[target]) / glass.radius()
      if target < last and aim.length() < lead { break }
      if is_passed(aim) and (target < last or not run.bends.is_empty()) { break }
      run.steer(step, turn_toward(aim))
      pose = pose.after(run.bends[run.bends.size - 1..])
    }
  }

  Curve { start, run }
}

// Whether the glass has come level with a point, near enough that it needn't turn back for it. Here
// and below, the point is as seen from the glass, in bend radii.
fn is_passed(aim: Point) -> Bool { aim.x < radii_per_step / 2.0 and aim.length() < longest_lead }

// One step's turn along the arc that passes through the point. If that's behind, the arc could be
// of any size, so the glass turns as hard as it can instead.
fn turn_toward(aim: Point) -> F64 {
  if aim.x < 0.0 {
    return if aim.y < 0.0 { -pi } else { pi }
  }

  2.0 * aim.y * radii_per_step / max(aim.length_squared(), radii_per_step * radii_per_step)
}

// How far the point is ahead of the pose, and how far to its side.
fn seen_from(pose: Pose, point: Point) -> Point {
  offset = point - pose.at.xy()
  Vec2 { x: offset.dot(pose.heading.xy()), y: offset.dot(pose.side.xy()) }
}
