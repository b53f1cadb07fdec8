// Turns the pointer's positions into a stroke.
import ../rules/pose { Point }
import ./shape { Line }
import ./wall { on_wall }

// Points that are closer than this many millimeters show only the hand's tremor.
const least_move = 6.0

// Smoothing takes at most this many millimeters off a corner, so one that was meant stays sharp.
const deepest_cut = 10.0

// Where the pointer went, and when, in milliseconds.
type Move { to: Point, time: F64 }

// The stroke in hand. A straight line starts from the last of its `kept` points, and `straight` has
// the moves that have been made since. Only the latest of them is among the points.
pub type Trail { pub readonly points: List<Point>, kept: Size, straight: List<Move> = [] }

pub fn Trail.new(start: Point) -> Trail { Trail { points: [start], kept: 1 } }

pub fn Trail.go_freehand(edit self, to: Point) {
  extend_stroke(edit @points, to)
  @kept = @points.size
  @straight.clear()
}

pub fn Trail.go_straight(edit self, to: Point, time: F64) {
  @points.truncate(@kept)
  extend_stroke(edit @points, to)
  @straight.push(Move { to, time })
}

// Keeps the straight line as it was at this time. A busy page can hear of that after later moves,
// which then start the next line.
pub fn Trail.end_straight(edit self, time: F64) {
  corner = @straight.last_where(move => move.time <= time)?.to else return
  later = @straight.filter(move => move.time > time)
  @points.truncate(@kept)
  @go_freehand(corner)
  for move in later { @go_straight(move.to, move.time) }
}

pub fn extend_stroke(edit points: List<Point>, point: Point) {
  if points.last() is some(last) and (point - last).length() < least_move { return }
  points.push(point)
}

// A quick hand leaves few points, so this rounds off the angles between them.
pub fn finish_stroke(points: [Point]) -> Line {
  require not points.is_empty()

  Line(cut_corners(points).map(point => on_wall(point)))
}

fn cut_corners(points: [Point]) -> List<Point> {
  if points.size < 3 { return points }
  var cut: List<Point> = [points[0]]
  for i in 1..points.size - 1 {
    cut.push(step_toward(points[i], points[i - 1]))
    cut.push(step_toward(points[i], points[i + 1]))
  }

  cut + [points[points.size - 1]]
}

fn step_toward(from: Point, to: Point) -> Point {
  from.mix(to, min(0.25, deepest_cut / (to - from).length()))
}
