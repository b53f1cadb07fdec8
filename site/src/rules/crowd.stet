// The glass that a piece or a link has to keep clear of, while a place is found for it.
import ./clash { least_gap }
import ./glass { Glass }
import ./pose { Spot }
import ./run { Run }
import ./strand { Strand }

// The search keeps this many millimeters more than it has to, so that rounding can't undo its work.
const spare = 0.1

// What it costs to bend and trace a step, to make a spot, and to look at a strand's box. Seeking a
// spot in a strand costs 1.
const effort_per_bend = 30.0
const effort_per_spot = 6.0
const effort_per_box = 0.2

// `effort` is how much more work may be done. It's counted and not timed, so that a sign comes out
// the same on any machine.
pub type Crowd { strands: List<Frozen<Strand>>, pub readonly gap: F64, pub readonly effort: F64 }

pub fn Crowd.new(take strands: List<Frozen<Strand>>, glass: Glass, effort: F64) -> Crowd {
  Crowd { strands, gap: least_gap(glass) + spare, effort }
}

pub fn Crowd.is_tired(self) -> Bool { @effort <= 0.0 }

pub fn Crowd.charge_for_bending(edit self, run: Run) {
  @effort -= effort_per_bend * F64(run.bends.size)
}

// Whether none of the strand's spots meets the crowd.
pub fn Crowd.lets_by(edit self, strand: Strand) -> Bool {
  near = @near(strand)
  for spot in strand.spots {
    if @meets(near, spot) { return false }
  }

  true
}

// Whether none of the strand's last few spots meets the rest of it.
pub fn Crowd.ends_clear(edit self, strand: Strand, count: Size) -> Bool {
  @effort -= effort_per_spot * F64(strand.spots.size)
  for i in max(strand.spots.size - count, 0)..strand.spots.size {
    if strand.meets_itself(i, @gap) { return false }
  }

  true
}

// The index of each spot that meets the crowd, or another part of the strand.
pub fn Crowd.clashes(edit self, strand: Strand) -> List<Size> {
  near = @near(strand)
  var found = List<Size>()
  for i, spot in strand.spots {
    if @meets(near, spot) or strand.meets_itself(i, @gap) { found.push(i) }
  }

  found
}

fn Crowd.near(edit self, strand: Strand) -> List<Frozen<Strand>> {
  @effort -= effort_per_spot * F64(strand.spots.size) + effort_per_box * F64(@strands.size)
  @strands.filter(other => other.may_meet(strand, @gap))
}

fn Crowd.meets(edit self, near: [Frozen<Strand>], spot: Spot) -> Bool {
  for other in near {
    @effort -= 1.0
    if other.meets(spot, @gap) { return true }
  }

  false
}
