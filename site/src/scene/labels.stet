// Finds a place on the pattern for the number at each end of each tube.
import math { pi, tau }
import vectors { vec2 }
import ../drawing/wall { Area, paper }
import ../rules/color { Color }
import ../rules/pose { Point }
import ./glasswork { TracedTube }

// A number's circle is this many millimeters across, with its outline.
pub const label_diameter = 32.0

// The paper, without the strip at its foot that states the usual distance from the wall.
pub const label_room = Area { low: paper.low, high: paper.high - vec2(0.0, 26.0) }

// This many rings of places reach across the paper.
pub const most_rings = 70

// `at` is the end itself, unless that would cover an earlier number.
pub data Label { number: Int, color: Color, end: Point, at: Point }

pub fn labels_of(tubes: [TracedTube]) -> List<Label> {
  var labels = List<Label>()
  for tube in tubes {
    for end in tube.ends(vec2(0.0, 0.0)) {
      at = clear_place(end, labels)
      labels.push(Label { number: tube.number, color: tube.color, end, at })
    }
  }

  labels
}

// It looks to the side first, since the two ends at a cut are in line with their glass. The paper
// has room for far more numbers than a full wall has, so this does find a place.
fn clear_place(end: Point, labels: [Label]) -> Point {
  covered = labels.first_where(label => label.meets(end)) else return end
  sideways = (end.y - covered.at.y).atan2(end.x - covered.at.x) - pi / 2.0
  room = label_room.grown(-label_diameter / 2.0)
  place_near(
    end,
    sideways,
    most_rings,
    at => room.has(at) and not labels.any(label => label.meets(at)),
  ) else end
}

// Looks further and further from the point, starting at this angle each time.
pub fn place_near(
  point: Point,
  first_angle: F64,
  rings: Size,
  is_free: fn(Point) -> Bool,
) -> Point? {
  for ring in 1..=rings {
    for turn in 0..6 * ring {
      angle = first_angle + tau * F64(turn) / F64(6 * ring)
      at = point + vec2(angle.cos(), angle.sin()) * (F64(ring) * (label_diameter + 2.0))
      if is_free(at) { return at }
    }
  }

  none
}

fn Label.meets(self, other: Point) -> Bool { (other - @at).length() < label_diameter }
