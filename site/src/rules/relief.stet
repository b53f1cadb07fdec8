// How far forward each part of a piece stands.
import math { pi }
import ./ease { most_setback }

// The highest is less than eight bend radii from the wall, in every size of glass.
const lowest_level = -1
const highest_level = 4

// A ramp reaches this many steps to each side of its middle. That's three bend radii in all, which
// is gentle enough to add little to a bend that it runs through.
pub const half_ramp = 6

// The steps that an end may leave out are kept level.
const level_end = most_setback + half_ramp

// How many layers in front of the usual depth some glass is.
pub type Level = Int where lowest_level <= it <= highest_level

// The glass comes forward by `rise` layers, or goes back, around the step that has this index.
pub data Ramp { middle: Size, rise: F64 }

// `level` is where the piece starts.
pub data Relief { level: Level = 0, ramps: List<Ramp> = [] }

// The level at the start of a step.
pub fn Relief.level_at(self, step: Size) -> F64 {
  var level = F64(@level)
  for ramp in @ramps {
    along = (F64(step) - F64(ramp.middle)) / F64(half_ramp)
    if along >= 1.0 {
      level += ramp.rise
    } else if along > -1.0 {
      level += ramp.rise * (1.0 + (along * pi / 2.0).sin()) / 2.0
    }
  }

  level
}

pub fn Relief.slopes_at(self, step: Size) -> Bool {
  @ramps.any(ramp => ramp.middle - half_ramp <= step < ramp.middle + half_ramp)
}

// Whether a piece of this many steps would have level ends, and stay within the levels.
pub fn Relief.suits(self, steps: Size) -> Bool {
  if not @ramps.all(ramp => level_end <= ramp.middle <= steps - level_end) { return false }
  for step in 0..steps {
    if not F64(lowest_level) <= @level_at(step) <= F64(highest_level) { return false }
  }

  true
}

// The ways to move the steps from `first` to `last` forward or back: by themselves, with all that
// come after, or with all that come before.
pub fn Relief.changes_around(self, first: Size, last: Size, steps: Size) -> List<Relief> {
  if steps < 2 * level_end { return [] }
  before = (first - half_ramp).clamp(level_end, steps - level_end)
  after = (last + half_ramp).clamp(level_end, steps - level_end)
  var changes = List<Relief>()
  for rise in [1, -1, 2, -2] {
    (up, down) =
      (Ramp { middle: before, rise: F64(rise) }, Ramp { middle: after, rise: -F64(rise) })
    changes.push(Relief { ..self, ramps: @ramps + [up] })
    if before < after { changes.push(Relief { ..self, ramps: @ramps + [up, down] }) }
    if Level.of(@level + rise) is some(level) {
      changes.push(Relief { level, ramps: @ramps + [down] })
    }
  }

  changes.filter(change => change.suits(steps))
}
