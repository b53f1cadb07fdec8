// Turns the pointer's positions into a stroke.
import ../rules/pose { Point }
import ./shape { Line }
import ./wall { on_wall }

// Points that are closer than this many millimeters show only the hand's tremor.
const least_move = 6.0

// Smoothing takes at most this many millimeters off a corner, so one that was meant stays sharp.
const deepest_cut = 10.0

pub fn extend_stroke(edit points: List<Point>, point: Point) {
  if points.last() is some(last) and (point - last).length() < least_move { return }
  points.push(point)
}

// A quick hand leaves few points, so this rounds off the angles between them.
pub fn finish_stroke(points: [Point]) -> Line {
  require not points.is_empty()

  Line(cut_corners(points).map(point => on_wall(point)))
}

fn cut_corners(points: [Point]) -> List<Point> {
  if points.size < 3 { return points }
  var cut: List<Point> = [points[0]]
  for i in 1..points.size - 1 {
    cut.push(step_toward(points[i], points[i - 1]))
    cut.push(step_toward(points[i], points[i + 1]))
  }

  cut + [points[points.size - 1]]
}

fn step_toward(from: Point, to: Point) -> Point {
  from.mix(to, min(0.25, deepest_cut / (to - from).length()))
}
