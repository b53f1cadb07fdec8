// Traces tubes through space, and flattens them into SVG paths.
import ../rules/color { Color }
import ../rules/pose { Point, Spot }
import ../rules/tube { Finish, Tube }

pub data Stretch { finish: Finish, spots: List<Spot> }

// The id stays the same while other colors change, so that only new glass flickers on.
pub data TracedTube { key id: Text, number: Int, color: Color, stretches: List<Stretch> }

pub fn trace_tubes(tubes: [Tube]) -> List<TracedTube> {
  List.filled_by(tubes.size, index => {
    tube = tubes[index]
    place = tubes[..index].count(other => other.color == tube.color)
    id = "{tube.color.name} {place} {tube.length()}"
    TracedTube { id, number: index + 1, color: tube.color, stretches: stretches_of(tube) }
  })
}

// Neighboring sections that have the same finish make one stretch.
fn stretches_of(tube: Tube) -> List<Stretch> {
  var pose = tube.start(), stretches = List<Stretch>()
  for section in tube.sections() {
    spots = pose.trace(section.run.bends)
    if stretches.last()?.finish == section.finish {
      stretches[stretches.size - 1].spots.extend(spots[1..])
    } else {
      stretches.push(Stretch { finish: section.finish, spots })
    }
  }

  stretches
}

// One path for all that has this finish. `slant` is how far a spot seems to move for each
// millimeter that it lies behind the face.
pub fn TracedTube.path(self, finish: Finish, slant: Point) -> Text {
  @stretches
    .filter(stretch => stretch.finish == finish)
    .map(stretch => stretch.path(slant))
    .join("")
}

pub fn Stretch.path(self, slant: Point) -> Text {
  path_through(@spots.map(spot => flatten(spot, slant)))
}

pub fn flatten(spot: Spot, slant: Point) -> Point { spot.xy() + slant * spot.z }

// The first point comes twice, so that a path of one point is still drawn as a dot.
pub fn path_through(points: [Point]) -> Text {
  pairs = points.map(point => "{point.x.to_fixed(1)},{point.y.to_fixed(1)}")
  "M{pairs[0]} {pairs.join(" ")}"
}
