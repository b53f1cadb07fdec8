// Gathers the spots that clash into rings, which have to hold them from wherever they're seen.
import ./clash { Clash }
import ./pose { Spot }

// A ring's radius and the width of its line, in millimeters, which make it 98 across.
pub const ring_radius = 47.0
pub const ring_width = 4.0

// This is less than the radius, to leave room for the line and for the glass between two spots.
const reach = 37.0

// From the far end of the walk past, a spot seems to move this far for each millimeter of depth.
const steepest_slant = 1.45

// `tubes` has the index of each tube whose clashes are in it.
pub data Ring { at: Spot, tubes: List<Size> }

// The furthest apart that the two can seem.
fn spread(a: Spot, b: Spot) -> F64 {
  ((a.x - b.x) * (a.x - b.x) + (a.y - b.y) * (a.y - b.y)).sqrt()
    + steepest_slant * (a.z - b.z).abs()
}

spec fn Ring.holds(self, clash: Clash) -> Bool {
  @tubes.has(clash.tube) and (identical(@at, clash.at) or spread(@at, clash.at) <= reach)
}

pub fn rings_around(clashes: [Clash]) -> List<Ring> {
  claim every clash in clashes {
    any ring in result { ring.holds(clash) }
  }

  claim every ring in result {
    any clash in clashes { identical(ring.at, clash.at) }
  }

  claim result.is_empty() == clashes.is_empty()

  var rings = List<Ring>()
  for i, clash in clashes {
    if rings.find_last_where(ring => spread(ring.at, clash.at) <= reach) is some(found) {
      if not rings[found].tubes.has(clash.tube) { rings[found].tubes.push(clash.tube) }
    } else {
      rings.push(Ring { at: middle_of(clashes, i), tubes: [clash.tube] })
    }
  }

  rings
}

// The middle of the stretch that starts with this clash, or of as much of it as one ring holds.
fn middle_of(clashes: [Clash], first: Size) -> Spot {
  require first < clashes.size

  Clash { tube, at: start } = clashes[first]
  count = clashes[first..].find_where(it => it.tube != tube or spread(it.at, start) > 2.0 * reach)
    else clashes.size - first
  middle = clashes[first + max(count - 1, 0) / 2].at
  if spread(middle, start) <= reach { middle } else { start }
}
