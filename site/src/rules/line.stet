// Lines that are drawn through a list of points.
import math { pi }
import ./pose { Point }

pub fn length_of(points: [Point]) -> F64 {
  var length = 0.0
  for i in 1..points.size { length += (points[i] - points[i - 1]).length() }
  length
}

// The same line, with its points spread evenly and about `spacing` apart. It keeps both of its
// ends, so it has at least two points.
pub fn respaced(points: [Point], spacing: F64) -> List<Point> {
  require not points.is_empty()
  claim result.size >= 2
  claim identical(result[0], points[0])
  claim identical(result[result.size - 1], points[points.size - 1])

  length = length_of(points)
  count = (length / spacing).round().to_int_clamped(low: 1)
  var spread: List<Point> = [points[0]], passed = 0.0
  for i in 1..points.size {
    edge = (points[i] - points[i - 1]).length()

    // Rounding can leave the next place a hair before a repeated point, which has no direction.
    if edge == 0.0 { continue }
    while spread.size < count {
      beyond = length * F64(spread.size) / F64(count) - passed
      if beyond >= edge { break }
      spread.push(points[i - 1].mix(points[i], beyond / edge))
    }

    passed += edge
  }

  spread.push(points[points.size - 1])
  spread
}

// How far `point` is from the nearest part of the line.
pub fn distance_to(points: [Point], point: Point) -> F64 {
  require not points.is_empty()

  var nearest = (point - points[0]).length()
  for i in 1..points.size {
    (edge, offset) = (points[i] - points[i - 1], point - points[i - 1])
    if edge.length_squared() == 0.0 { continue }
    along = (offset.dot(edge) / edge.length_squared()).clamp(0.0, 1.0)
    nearest = min(nearest, (offset - edge * along).length())
  }

  nearest
}

// Whether each of the points is within `distance` of one of the others.
pub spec fn is_within(points: [Point], others: [Point], distance: F64) -> Bool {
  every point in points {
    any other in others { (other - point).length() <= distance }
  }
}

pub proof fn stays_within(points: [Point], others: [Point], near: F64, far: F64) {
  require is_within(points, others, near), near <= far
  claim is_within(points, others, far)
}

// Each search goes on from where the last one ended, so this is quick for two lines that run side
// by side. A point that isn't a number is near nothing.
pub fn stays_near(points: [Point], others: [Point], distance: F64) -> Bool {
  require not others.is_empty()
  claim result == is_within(points, others, distance)

  var at = 0
  for point in points {
    first = at
    while not (others[at] - point).length() <= distance {
      // None of those from `first` round to `at` is near enough.
      invariant every i, other in others {
        is_tried = if first <= at { first <= i < at } else { first <= i or i < at }
        if is_tried { not (other - point).length() <= distance }
      }

      decreases if at < first { first - at } else { first - at + others.size }

      at = if at + 1 == others.size { 0 } else { at + 1 }
      if at == first { return false }
    }
  }

  true
}

// The angle by which the line turns at a point that isn't one of its ends. Clockwise is positive.
pub fn turn_at(points: [Point], index: Size) -> F64 {
  require 0 < index < points.size - 1

  (before, after) = (points[index] - points[index - 1], points[index + 1] - points[index])

  // Two evenly spread points only meet where the line doubles straight back between them.
  if before.length_squared() == 0.0 or after.length_squared() == 0.0 { return pi }
  before.cross(after).atan2(before.dot(after))
}
