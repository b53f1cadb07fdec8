// A stretch of the glass's middle line, in a form that's quick to measure against other glass.
import vectors { vec3 }
import ./glass { Glass }
import ./pose { Spot }

// Spots are at most this many bend radii apart, which is a little more than a step of a stroke.
const radii_per_spot = 0.26

// Spots that are this many apart are less than 4.2 radii apart along the glass, which has to come
// most of the way round a circle before it can meet itself.
const neighbors = 16

// Spots whose depths differ by less than this many millimeters are level, but for rounding.
const level = 0.1

// No two spots in a row are more than `spacing` apart. `low` and `high` are the corners of a box
// around them all.
pub type Strand { pub readonly spots: List<Spot>, spacing: F64, low: Spot, high: Spot }
  claim not @spots.is_empty()

// Fills in the longer edges of some traced glass.
pub fn Strand.new(traced: [Spot], glass: Glass) -> Strand {
  require not traced.is_empty()

  spacing = radii_per_spot * glass.radius()
  var spots: List<Spot> = [traced[0]]
  for i in 1..traced.size {
    (from, to) = (traced[i - 1], traced[i])
    parts = (distance(from, to) / spacing).ceil().to_int(low: 1) else 1
    for part in 1..parts { spots.push(from.mix(to, F64(part) / F64(parts))) }
    spots.push(to)
  }

  Strand.through(spots)
}

// Takes the spots as they are, so that each keeps its index.
pub fn Strand.through(take spots: List<Spot>) -> Strand {
  require not spots.is_empty()

  // A search makes a great many strands, so this makes no vector for each spot.
  var spacing = 0.0, left = spots[0].x, top = spots[0].y, front = spots[0].z
  var right = left, bottom = top, back = front
  for i in 1..spots.size {
    spot = spots[i]
    spacing = max(spacing, distance(spots[i - 1], spot))
    (left, top, front) = (min(left, spot.x), min(top, spot.y), min(front, spot.z))
    (right, bottom, back) = (max(right, spot.x), max(bottom, spot.y), max(back, spot.z))
  }

  Strand { spots, spacing, low: vec3(left, top, front), high: vec3(right, bottom, back) }
}

// If this is false, no spot of either is within `gap` of the other.
pub fn Strand.may_meet(self, other: Strand, gap: F64) -> Bool {
  @may_reach(other.low, other.high, gap)
}

// Whether any of its spots is closer than `gap` to this one.
pub fn Strand.meets(self, spot: Spot, gap: F64) -> Bool {
  @may_reach(spot, spot, gap) and @meets_between(0, @spots.size, spot, gap)
}

// Whether the spot that has this index is closer than `gap` to another part of the strand.
pub fn Strand.meets_itself(self, index: Size, gap: F64) -> Bool {
  require index < @spots.size

  @meets_between(0, index - neighbors + 1, @spots[index], gap)
    or @meets_between(index + neighbors, @spots.size, @spots[index], gap)
}

// If this is false, none of it is over the other.
pub fn Strand.may_cover(self, other: Strand, gap: F64) -> Bool {
  @may_be_over(other.low, other.high, gap)
}

pub fn Strand.covers(self, other: Strand, gap: F64) -> Bool {
  @may_cover(other, gap) and other.spots.any(spot => @is_over(spot, gap))
}

// Whether any of its spots is further forward than this one, and seems closer to it than `gap`
// from the front. It skips spots as `meets_between` does.
pub fn Strand.is_over(self, spot: Spot, gap: F64) -> Bool {
  if not @may_be_over(spot, spot, gap) { return false }
  var at = 0
  while at < @spots.size {
    room = distance_from_front(@spots[at], spot) - gap
    if room < 0.0 and @spots[at].z + level < spot.z { return true }
    at = min(at + 1 + (room / @spacing).to_int_clamped(0, @spots.size), @spots.size)
  }

  false
}

fn Strand.may_be_over(self, low: Spot, high: Spot, gap: F64) -> Bool {
  @low.z + level < high.z and @may_overlap(low, high, gap)
}

fn Strand.may_reach(self, low: Spot, high: Spot, gap: F64) -> Bool {
  @may_overlap(low, high, gap) and low.z < @high.z + gap and high.z > @low.z - gap
}

fn Strand.may_overlap(self, low: Spot, high: Spot, gap: F64) -> Bool {
  low.x < @high.x + gap
    and high.x > @low.x - gap
    and low.y < @high.y + gap
    and high.y > @low.y - gap
}

// From a spot that's far off, it skips those that are too few steps along to be near.
fn Strand.meets_between(self, from: Size, to: Int, spot: Spot, gap: F64) -> Bool {
  require to <= @spots.size

  var at = from
  while at < to {
    room = distance(@spots[at], spot) - gap
    if room < 0.0 { return true }
    at = min(at + 1 + (room / @spacing).to_int_clamped(0, to), to)
  }

  false
}

// This is the innermost step of every search, so it makes no vector.
fn distance(a: Spot, b: Spot) -> F64 {
  ((a.x - b.x) * (a.x - b.x) + (a.y - b.y) * (a.y - b.y) + (a.z - b.z) * (a.z - b.z)).sqrt()
}

fn distance_from_front(a: Spot, b: Spot) -> F64 {
  ((a.x - b.x) * (a.x - b.x) + (a.y - b.y) * (a.y - b.y)).sqrt()
}
