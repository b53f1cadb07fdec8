import math { pi }
import random
import vectors { vec2 }
import ./color { Color }
import ./ease { ease }
import ./glass { Glass }
import ./group { Group }
import ./limits { LengthLimit, Limits }
import ./line { distance_to, respaced }
import ./piece { Piece, Stroke, pieces_of }
import ./pose { Point, Pose, Spot }
import ./run { Bend, millimeters }
import ./tube { Finish, Tube }

pub fn points(pairs: [(Int, Int)]) -> List<Point> { pairs.map(((x, y)) => vec2(F64(x), F64(y))) }

// Corners that go down and up by turns, from (200, 350).
pub fn zigzag(corners: Size, across: Int, down: Int) -> List<(Int, Int)> {
  List.filled_by(corners, i => (200 + i * across, 350 + i % 2 * down))
}

// How far any point of the first line is from the second.
pub fn strays(line: [Point], other: [Point]) -> F64 {
  respaced(line, 4.0).map(point => distance_to(other, point)).max() else 0.0
}

// How far a stroke's glass gets from the pen's line, or that from the glass, in bend radii.
pub fn gap_in_radii(pen: [Point], glass: Glass) -> F64 {
  curve = ease(pen, glass)
  var pose = copy curve.start
  lit = pose.trace(curve.run.bends).map(spot => spot.xy())
  max(strays(lit, pen), strays(pen, lit)) / glass.radius()
}

// Measures traced glass without looking at its bends, by the circle through each three spots.
pub fn tightest_radius(spots: [Spot]) -> F64 {
  var tightest = F64.infinity()
  for i in 2..spots.size {
    (a, b) = (spots[i - 1] - spots[i - 2], spots[i] - spots[i - 1])
    if a.dot(b) < 0.0 { return 0.0 }
    area = a.cross(b).length() / 2.0
    if area > 1e-9 {
      tightest = min(tightest, a.length() * b.length() * (a + b).length() / (4.0 * area))
    }
  }

  tightest
}

pub fn traced_length(spots: [Spot]) -> F64 {
  List.filled_by(spots.size - 1, i => (spots[i + 1] - spots[i]).length()).sum()
}

// Checks from its spots alone that a tube is gentle and short enough, and ends on the wall.
pub fn check_traced(spots: [Spot], limits: Limits) {
  radius = limits.glass.radius()
  expect tightest_radius(spots) >= radius - 0.01
  expect traced_length(spots) <= F64(limits.length)
  for end in [spots[0], spots[spots.size - 1]] { expect end.z.is_near(4.0 * radius, 0.1) }
}

pub fn is_same_pose(a: Pose, b: Pose) -> Bool {
  (a.at - b.at).length() < 0.1
    and (a.heading - b.heading).length() < 0.001
    and (a.side - b.side).length() < 0.001
}

// A level stroke of 12 mm glass, which is drawn leftward if its length is negative.
pub fn bar(x: Int, y: Int, length: Int, color: Color = :pink) -> Stroke {
  Stroke { group: Group { color }, curve: ease(points([(x, y), (x + length, y)]), :standard) }
}

// The whole stroke, unless it has to be cut to be within this limit.
pub fn first_piece(stroke: Stroke, length: LengthLimit = 4000) -> Piece {
  pieces_of(stroke, 0, Limits { glass: stroke.curve.run.glass, length })[0]
}

// A point of a tube's middle line, and how far along the tube it is.
pub data Sample { tube: Size, along: F64, at: Spot, finish: Finish }

// The tubes' true arcs, at least once a millimeter, and at both ends of each section.
pub fn samples_of(tubes: [Tube]) -> List<Sample> {
  var samples = List<Sample>()
  for index, tube in tubes {
    var pose = tube.start(), along = 0.0
    for section in tube.sections() {
      for bend in section.run.bends {
        parts = bend.length.ceil_div(1000)
        for part in 0..parts {
          start = Bend {
            ..bend,
            length: bend.length * part / parts,
            turn: bend.turn * part / parts,
          }

          at = pose.after([start]).at
          samples.push(Sample {
            tube: index,
            along: along + millimeters(start.length),
            at,
            finish: section.finish,
          })
        }

        pose = pose.after([bend])
        along += millimeters(bend.length)
      }

      samples.push(Sample { tube: index, along, at: pose.at, finish: section.finish })
    }
  }

  samples
}

// The samples that clash as README.md defines it, if the glass has to be `spare` millimeters clear.
pub fn measured_clashes(tubes: [Tube], glass: Glass, spare: F64 = 0.0) -> List<Sample> {
  (samples, diameter) = (samples_of(tubes), F64(glass.diameter))
  cells = in_cells(samples)
  samples.filter(sample => {
    from_wall = 4.0 * glass.radius() - sample.at.z
    if sample.finish is not :electrode and from_wall < diameter / 2.0 + spare { return true }
    (cells.get(cell_of(sample.at)) else panic("a sample is in its own cell")).any(other => {
      (other.tube != sample.tube or (other.along - sample.along).abs() > pi * glass.radius())
        and (other.at - sample.at).length() < diameter + spare
    })
  })
}

// The samples of painted glass or electrodes that cover lit glass, as README.md has it. From the
// front they overlap it by more than `overlap` millimeters, and they're more than `lead` before it.
pub fn measured_covers(
  tubes: [Tube],
  glass: Glass,
  overlap: F64 = 2.0,
  lead: F64 = 0.1,
) -> List<Sample> {
  samples = samples_of(tubes)
  lit = in_cells(samples.filter(sample => sample.finish is :lit))
  samples.filter(sample => {
    near = lit.get(cell_of(sample.at)) else return false
    sample.finish is not :lit and near.any(other => {
      is_join = other.tube == sample.tube and (other.along - sample.along).abs() <= glass.radius()
      not is_join
        and (other.at.xy() - sample.at.xy()).length() < F64(glass.diameter) - overlap
        and other.at.z - sample.at.z > lead
    })
  })
}

// Each sample is in its own cell, and in the eight around that.
fn in_cells(samples: [Sample]) -> Map<(Int, Int), List<Sample>> {
  var cells = Map<(Int, Int), List<Sample>>()
  for sample in samples {
    (column, row) = cell_of(sample.at)
    for x in column - 1..=column + 1 {
      for y in row - 1..=row + 1 { cells.get_or_insert((x, y), []).push(sample) }
    }
  }

  cells
}

fn cell_of(spot: Spot) -> (Int, Int) {
  ((spot.x / 17.0).floor().to_int_clamped(), (spot.y / 17.0).floor().to_int_clamped())
}

// Strokes of up to three corners in two colors, all within a square of this size.
pub fn tangle(seed: u32, count: Size, size: Int, glass: Glass) -> List<Stroke> {
  var rng = random.new(seed)
  List.filled_by(count, _ => {
    corners = List.filled_by(1 + rng.below(5), _ => (30 + rng.below(size), 30 + rng.below(size)))
    Stroke { group: Group { color: Color.all[rng.below(2)] }, curve: ease(points(corners), glass) }
  })
}
