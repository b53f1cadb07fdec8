// The glass that a piece or a link has to keep clear of, while a place is found for it.
import ./clash { least_gap }
import ./cover { covers_its_stroke, overlap_gap }
import ./glass { Glass }
import ./pose { Spot }
import ./run { Run }
import ./strand { Strand }

// The search keeps this many millimeters more than it has to, so that rounding can't undo its work.
const spare = 0.1

// What it costs to bend and trace a step, to make a spot, and to look at a strand's box. Seeking a
// spot in a strand costs 1.
const effort_per_bend = 30.0
const effort_per_spot = 6.0
const effort_per_box = 0.2

// What some glass has to do with covers. A face is lit, and mustn't be covered. A link, or a leg
// whose elbow is painted, mustn't cover one. A leg at a cut is bare.
pub type Role = face | painted | bare

// A face, a leg or a link. Any of them can clash. A face that has been cut also has `with_elbows`,
// which goes on through the lit elbow at each cut.
pub data Obstacle { role: Role, strand: Frozen<Strand>, with_elbows: Frozen<Strand>? = none }

// All of a face's lit glass.
pub fn Obstacle.lit(self) -> Frozen<Strand> { @with_elbows else @strand }

// `effort` is how much more work may be done. It's counted and not timed, so that a sign comes out
// the same on any machine. A crowd that doesn't mind covers finds none, at no cost.
pub type Crowd {
  obstacles: List<Frozen<Obstacle>>,
  pub readonly minds_covers: Bool,
  pub readonly gap: F64,
  overlap_gap: F64,
  pub readonly effort: F64,
}

pub fn Crowd.new(
  take obstacles: List<Frozen<Obstacle>>,
  glass: Glass,
  effort: F64,
  minds_covers: Bool = false,
) -> Crowd {
  Crowd {
    obstacles,
    minds_covers,
    gap: least_gap(glass) + spare,
    overlap_gap: overlap_gap(glass) + spare,
    effort,
  }
}

pub fn Crowd.is_tired(self) -> Bool { @effort <= 0.0 }

pub fn Crowd.charge_for_bending(edit self, run: Run) {
  @effort -= effort_per_bend * F64(run.bends.size)
}

// Whether none of the strand's spots meets the crowd.
pub fn Crowd.lets_by(edit self, strand: Strand) -> Bool {
  near = @near(strand)
  for spot in strand.spots {
    if @meets(near, spot) { return false }
  }

  true
}

// Whether none of the strand's last few spots meets the rest of it.
pub fn Crowd.ends_clear(edit self, strand: Strand, count: Size) -> Bool {
  @effort -= effort_per_spot * F64(strand.spots.size)
  for i in max(strand.spots.size - count, 0)..strand.spots.size {
    if strand.meets_itself(i, @gap) { return false }
  }

  true
}

// The index of each spot that meets the crowd, or another part of the strand.
pub fn Crowd.clashes(edit self, strand: Strand) -> List<Size> {
  near = @near(strand)
  var found = List<Size>()
  for i, spot in strand.spots {
    if @meets(near, spot) or strand.meets_itself(i, @gap) { found.push(i) }
  }

  found
}

// The index of each spot of some lit glass that the crowd's painted glass would cover.
pub fn Crowd.covered_spots(edit self, lit: Strand) -> List<Size> {
  if not @minds_covers { return [] }
  var near = List<Frozen<Strand>>()
  for other in @obstacles {
    if other.role is :painted and other.strand.may_cover(lit, @overlap_gap) {
      near.push(other.strand)
    }
  }

  @effort -= effort_per_box * (F64(@count(:painted)) + F64(near.size) * F64(lit.spots.size))
  var found = List<Size>()
  for i, spot in lit.spots {
    if near.any(painted => painted.is_over(spot, @overlap_gap)) { found.push(i) }
  }

  found
}

// Whether lit glass is behind some painted glass: the crowd's, or the `stroke` that leads to it.
pub fn Crowd.has_light_behind(edit self, painted: Strand, stroke: [Spot] = []) -> Bool {
  if not @minds_covers { return false }
  @effort -= effort_per_box * F64(@count(:face) + stroke.size)
  for face in @obstacles {
    if face.role is not :face or not painted.may_cover(face.lit(), @overlap_gap) { continue }
    @effort -= effort_per_box * F64(face.lit().spots.size)
    if painted.covers(face.lit(), @overlap_gap) { return true }
  }

  covers_its_stroke(painted, stroke, @overlap_gap)
}

fn Crowd.count(self, role: Role) -> Size {
  var count = 0
  for obstacle in @obstacles {
    if obstacle.role == role { count += 1 }
  }

  count
}

fn Crowd.near(edit self, strand: Strand) -> List<Frozen<Strand>> {
  @effort -= effort_per_spot * F64(strand.spots.size) + effort_per_box * F64(@obstacles.size)
  var near = List<Frozen<Strand>>()
  for other in @obstacles {
    if other.strand.may_meet(strand, @gap) { near.push(other.strand) }
  }

  near
}

fn Crowd.meets(edit self, near: [Frozen<Strand>], spot: Spot) -> Bool {
  for other in near {
    @effort -= 1.0
    if other.meets(spot, @gap) { return true }
  }

  false
}
