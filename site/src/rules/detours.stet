// Searches for a way between two elbows that keeps a link clear of other glass and of the wall, and
// behind the lit glass if the crowd minds that.
import math { pi }
import vectors { Vec3, vec2 }
import ../drawing/wall { whole_wall }
import ./backwork {
  Detour, LostLink, diving_elbow, foot_after, foot_before, layer_depth, link, wall_depth,
}
import ./clash { deepest }
import ./crowd { Crowd }
import ./glass { Glass }
import ./line { length_of }
import ./pose { Point, Pose }
import ./strand { Strand }

// A link between the foremost strokes has room to drop by this many layers.
const most_drop = 6

// The tops of two elbows that a link could join.
pub data Gap { end: Pose, start: Pose, glass: Glass }

// The shortest link that it finds to be clear, and that link's glass.
pub fn Gap.clear_link(self, may_detour: Bool, edit crowd: Crowd) -> (Detour, Strand)? {
  if @link_if_clear(Detour {}, edit crowd) is some(strand) { return (Detour {}, strand) }
  if not may_detour or crowd.is_tired() { return none }
  for detour in @detours() {
    if @link_if_clear(detour, edit crowd) is some(strand) { return (detour, strand) }
    if crowd.is_tired() { break }
  }

  none
}

fn Gap.link_if_clear(self, detour: Detour, edit crowd: Crowd) -> Strand? {
  run = link(@end, @start, @glass, detour) catch LostLink(_) { return none }
  var pose = @end.after(diving_elbow(@glass).bends)
  strand = Strand(pose.trace(run.bends), @glass)
  is_clear = crowd.lets_by(strand)
    and strand.spots.all(spot => spot.z < deepest(@glass))
    and crowd.ends_clear(strand, strand.spots.size)
    and not crowd.has_light_behind(strand)
  if is_clear { strand } else { none }
}

// Whether two electrodes would be clear here.
pub fn Gap.can_divide(self, edit crowd: Crowd) -> Bool {
  (one, other) = (foot_after(@end, @glass), foot_before(@start, @glass))
  (one - other).length() >= crowd.gap
    and crowd.lets_by(electrode_at(one, @end, @glass))
    and crowd.lets_by(electrode_at(other, @start, @glass))
}

fn electrode_at(foot: Point, top: Pose, glass: Glass) -> Strand {
  Strand([Vec3.of(foot, top.at.z + glass.radius()), Vec3.of(foot, wall_depth(glass))], glass)
}

// The ways to try, from the shortest to the longest.
fn Gap.detours(self) -> List<Detour> {
  (from, to) = (foot_after(@end, @glass), foot_before(@start, @glass))
  room = deepest(@glass) - max(@end.at.z, @start.at.z) - 2.0 * @glass.radius()
  var detours = List<(Int, Detour)>()
  for corners in ways_round(from, to, @glass.radius()) {
    if not corners.all(corner => whole_wall.has(corner)) { continue }
    across = length_of([from] + corners + [to])
    for drop in 0..=most_drop {
      down = F64(drop) * layer_depth(@glass)
      if down < room {
        detours.push(((across + 2.0 * down).to_int_clamped(), Detour { drop, corners }))
      }
    }
  }

  detours.sorted_by(it => it.0).map(it => it.1)
}

// A link can bow out in its middle, or set off sideways from either foot or from both.
fn ways_round(from: Point, to: Point, radius: F64) -> List<List<Point>> {
  along = (to - from).normalize() else vec2(1.0, 0.0)
  var ways: List<List<Point>> = [[]]
  for side in [along.perpendicular(), -along.perpendicular()] {
    for bow in [0.5, 1.0, 1.5, 2.25, 3.0, 4.5] {
      ways.push([from.mix(to, 0.5) + side * (bow * radius)])
    }

    for angle in [pi / 6.0, pi / 3.0, pi / 2.0, pi * 2.0 / 3.0] {
      (ahead, aside) = (along * (3.0 * radius * angle.cos()), side * (3.0 * radius * angle.sin()))
      (near, far) = (from + ahead + aside, to - ahead + aside)
      ways.extend([[near], [far], [near, far], [near, to - ahead - aside]])
    }
  }

  ways
}
