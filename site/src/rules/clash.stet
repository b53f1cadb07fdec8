// Finds where finished tubes pass through each other, through themselves or into the wall. It goes
// by their traced glass alone, and takes nobody's word that they're clear.
import ./backwork { wall_depth }
import ./glass { Glass }
import ./pose { Spot }
import ./strand { Strand }
import ./tube { Tube }

// Glass is only compared at its spots, which can make a gap seem 1.1 mm wider than it is, or 0.4 mm
// narrower. So a margin of this many millimeters misses no clash, and passes a gap of 2 mm.
const margin = 1.5

// Spots that are closer than this clash.
pub fn least_gap(glass: Glass) -> F64 { F64(glass.diameter) + margin }

// A spot that's further back than this is in the wall.
pub fn deepest(glass: Glass) -> F64 { wall_depth(glass) - F64(glass.diameter) / 2.0 - margin }

// A spot that clashes, and the index of its tube.
pub data Clash { tube: Size, at: Spot }

// They come in order along each tube.
pub fn clashes_in(tubes: [Tube]) -> List<Clash> {
  strands = tubes.map(tube => Strand(tube.spots(), tube.limits.glass))
  var clashes = List<Clash>()
  for index, tube in tubes {
    (strand, gap) = (strands[index], least_gap(tube.limits.glass))
    var others = List<Size>()
    for other, near in strands {
      if other != index and near.may_meet(strand, gap) { others.push(other) }
    }

    for i, spot in strand.spots {
      is_clash = is_in_wall(strand, i, tube.limits.glass)
        or others.any(other => strands[other].meets(spot, gap))
        or strand.meets_itself(i, gap)
      if is_clash { clashes.push(Clash { tube: index, at: spot }) }
    }
  }

  clashes
}

// Each electrode comes straight out of the wall, and is clear of it within three spots.
fn is_in_wall(strand: Strand, index: Size, glass: Glass) -> Bool {
  3 <= index < strand.spots.size - 3 and strand.spots[index].z > deepest(glass)
}
