// Finds painted glass or an electrode that covers lit glass: seen from straight ahead it overlaps
// it, and it's further from the wall. As with clashes, this goes by the traced glass alone.
import ./glass { Glass }
import ./pose { Spot }
import ./strand { Strand }
import ./tube { Tube }

// Glass is only compared at its spots. This margin, in millimeters, misses no overlap of 2 mm, and
// finds none where there's a gap.
const margin = 0.5

// An elbow is bound to overlap the end of its own stroke, for fewer than this many spots.
const join = 6

// Spots that seem closer than this from the front overlap.
pub fn overlap_gap(glass: Glass) -> F64 { F64(glass.diameter) - margin }

// Whether an elbow covers its own stroke, away from their join. `lit` runs toward the elbow.
pub fn covers_its_stroke(elbow: Strand, lit: [Spot], gap: F64) -> Bool {
  lit.size > join and elbow.covers(Strand.through(lit[..lit.size - join]), gap)
}

// The glass of the section that has this index, in the tube that has this one.
type Placed { tube: Size, section: Size, is_face: Bool, glass: Glass, strand: Strand }

// How many painted elbows, links and electrodes cover any lit glass.
pub fn count_covers(tubes: [Tube]) -> Size {
  var lit = List<Placed>(), dark = List<Placed>()
  for index, tube in tubes {
    glass = tube.limits.glass
    var pose = tube.start()
    for i, section in tube.sections() {
      strand = Strand(pose.trace(section.run.bends), glass)
      placed = Placed { tube: index, section: i, is_face: section.is_face, glass, strand }
      if section.finish is :lit { lit.push(placed) } else { dark.push(placed) }
    }
  }

  dark.count(front => lit.any(back => front.covers(back)))
}

// The elbow on each side of a face is let off where the two join.
fn Placed.covers(self, lit: Placed) -> Bool {
  gap = overlap_gap(@glass)
  if @tube == lit.tube and lit.is_face {
    if @section == lit.section + 1 { return covers_its_stroke(@strand, lit.strand.spots, gap) }
    if @section == lit.section - 1 {
      return covers_its_stroke(@strand, lit.strand.spots.reversed(), gap)
    }
  }

  @strand.covers(lit.strand, gap)
}
