// The glass that a piece or a link has to keep clear of, while a place is found for it.
import ./clash { least_gap }
import ./cover { covers_its_stroke, overlap_gap }
import ./glass { Glass }
import ./pose { Spot }
import ./run { Run }
import ./strand { Strand }

// The search keeps this many millimeters more than it has to, so that rounding can't undo its work.
const spare = 0.1

// What it costs to bend and trace a step, to make a spot, and to look at a strand's box. Seeking a
// spot in a strand costs 1.
const effort_per_bend = 30.0
const effort_per_spot = 6.0
const effort_per_box = 0.2

// The same glass by its finish, for a search that also keeps painted glass from covering lit glass.
pub data Finishes { lit: List<Frozen<Strand>>, painted: List<Frozen<Strand>> }

// `effort` is how much more work may be done. It's counted and not timed, so that a sign comes out
// the same on any machine.
pub type Crowd {
  strands: List<Frozen<Strand>>,
  finishes: Finishes?,
  pub readonly gap: F64,
  overlap_gap: F64,
  pub readonly effort: F64,
}

pub fn Crowd.new(
  take strands: List<Frozen<Strand>>,
  glass: Glass,
  effort: F64,
  take finishes: Finishes? = none,
) -> Crowd {
  Crowd {
    strands,
    finishes,
    gap: least_gap(glass) + spare,
    overlap_gap: overlap_gap(glass) + spare,
    effort,
  }
}

pub fn Crowd.minds_covers(self) -> Bool { @finishes is not none }

pub fn Crowd.is_tired(self) -> Bool { @effort <= 0.0 }

pub fn Crowd.charge_for_bending(edit self, run: Run) {
  @effort -= effort_per_bend * F64(run.bends.size)
}

// Whether none of the strand's spots meets the crowd.
pub fn Crowd.lets_by(edit self, strand: Strand) -> Bool {
  near = @near(strand)
  for spot in strand.spots {
    if @meets(near, spot) { return false }
  }

  true
}

// Whether none of the strand's last few spots meets the rest of it.
pub fn Crowd.ends_clear(edit self, strand: Strand, count: Size) -> Bool {
  @effort -= effort_per_spot * F64(strand.spots.size)
  for i in max(strand.spots.size - count, 0)..strand.spots.size {
    if strand.meets_itself(i, @gap) { return false }
  }

  true
}

// The index of each spot that meets the crowd, or another part of the strand.
pub fn Crowd.clashes(edit self, strand: Strand) -> List<Size> {
  near = @near(strand)
  var found = List<Size>()
  for i, spot in strand.spots {
    if @meets(near, spot) or strand.meets_itself(i, @gap) { found.push(i) }
  }

  found
}

// Whether some painted glass would cover the crowd's lit glass, or the `own` that leads to it.
pub fn Crowd.is_covered_by(edit self, painted: Strand, own: [Spot] = []) -> Bool {
  finishes = @finishes else return false
  @effort -= effort_per_box * F64(finishes.lit.size + own.size)
  for lit in finishes.lit.filter(it => painted.may_cover(it, @overlap_gap)) {
    @effort -= effort_per_box * F64(lit.spots.size)
    if painted.covers(lit, @overlap_gap) { return true }
  }

  covers_its_stroke(painted, own, @overlap_gap)
}

// The index of each spot of some lit glass that the crowd's painted glass would cover.
pub fn Crowd.covered(edit self, lit: Strand) -> List<Size> {
  finishes = @finishes else return []
  near = finishes.painted.filter(painted => painted.may_cover(lit, @overlap_gap))
  @effort -= effort_per_box * (F64(finishes.painted.size) + F64(near.size) * F64(lit.spots.size))
  var found = List<Size>()
  for i, spot in lit.spots {
    if near.any(painted => painted.is_over(spot, @overlap_gap)) { found.push(i) }
  }

  found
}

fn Crowd.near(edit self, strand: Strand) -> List<Frozen<Strand>> {
  @effort -= effort_per_spot * F64(strand.spots.size) + effort_per_box * F64(@strands.size)
  @strands.filter(other => other.may_meet(strand, @gap))
}

fn Crowd.meets(edit self, near: [Frozen<Strand>], spot: Spot) -> Bool {
  for other in near {
    @effort -= 1.0
    if other.meets(spot, @gap) { return true }
  }

  false
}
