// Traces tubes through space, and flattens them into SVG paths.
import ../rules/color { Color }
import ../rules/pose { Point, Spot }
import ../rules/tube { Finish, Tube }

// A post holds up the glass about this often, counted in traced spots.
const spots_per_post = 70

// A stretch with fewer spots than this is too short to need a post or an arrow.
const fewest_for_post = 16

// If it's a part of a longer stretch, `passed` is how long what comes before it seems from the
// front.
pub data Stretch { finish: Finish, spots: List<Spot>, passed: F64 = 0.0 }

// The id stays the same while other colors change, so that only new glass flickers on. `strokes`
// has the glass of each of its pieces, without the elbows that are lit at a cut.
pub data TracedTube {
  key id: Text,
  number: Int,
  color: Color,
  stretches: List<Stretch>,
  strokes: List<List<Spot>> = [],
}

pub fn trace_tubes(tubes: [Tube]) -> List<TracedTube> {
  claim result.size == tubes.size
  claim every i, traced in result {
    traced.number == i + 1 and traced.color == tubes[i].group.color
  }

  claim never panics

  List.filled_by(tubes.size, index => {
    (tube, color) = (tubes[index], tubes[index].group.color)
    place = tubes[..index].count(other => other.group.color == color)
    id = "{color.name} {place} {tube.length()}"
    TracedTube {
      id,
      number: index + 1,
      color,
      stretches: stretches_of(tube),
      strokes: tube.mounts.map(mount => mount.face_spots()),
    }
  })
}

// Neighboring sections that have the same finish make one stretch.
fn stretches_of(tube: Tube) -> List<Stretch> {
  var pose = tube.start(), stretches = List<Stretch>()
  for section in tube.sections() {
    spots = pose.trace(section.run.bends)
    if stretches.last()?.finish == section.finish {
      stretches[stretches.size - 1].spots.extend(spots[1..])
    } else {
      stretches.push(Stretch { finish: section.finish, spots })
    }
  }

  stretches
}

// All that has this finish, as it's seen. `slant` is how far a spot seems to move for each
// millimeter that it lies behind the face.
pub fn TracedTube.lines(self, finish: Finish, slant: Point) -> List<List<Point>> {
  @stretches
    .filter(stretch => stretch.finish == finish)
    .map(stretch => stretch.spots.map(spot => flatten(spot, slant)))
}

pub fn TracedTube.path(self, finish: Finish, slant: Point) -> Text {
  path_along(@lines(finish, slant))
}

pub fn TracedTube.ends(self, slant: Point) -> List<Point> {
  last = @stretches[@stretches.size - 1].spots
  [flatten(@stretches[0].spots[0], slant), flatten(last[last.size - 1], slant)]
}

// The path of the tube's shadow, on a wall that's `depth` behind the face.
pub fn TracedTube.shadow(self, slant: Point, depth: F64, sunlight: Point) -> Text {
  spots = @stretches.flat_map(stretch => stretch.spots)
  path_through(spots.map(spot => spot.xy() + sunlight * (depth - spot.z) + slant * depth))
}

pub fn TracedTube.posts(self) -> List<Spot> {
  @long_strokes().flat_map(spots => {
    count = spots.size.ceil_div(spots_per_post)
    List.filled_by(count, i => spots[spots.size * (2 * i + 1) / (2 * count)])
  })
}

// The middle of each stroke, and the direction in which the tube goes there, in degrees.
pub fn TracedTube.arrows(self) -> List<(Point, Int)> {
  @long_strokes().map(spots => {
    step = spots[spots.size / 2 + 1] - spots[spots.size / 2 - 1]
    (
      spots[spots.size / 2].xy(),
      step.y.atan2(step.x).to_degrees().round().to_int_clamped().floor_mod(360),
    )
  })
}

fn TracedTube.long_strokes(self) -> List<List<Spot>> {
  @stretches
    .filter(stretch => stretch.finish is :lit and stretch.spots.size >= fewest_for_post)
    .map(stretch => stretch.spots)
}

pub fn Stretch.path(self, slant: Point) -> Text {
  path_through(@spots.map(spot => flatten(spot, slant)))
}

pub fn flatten(spot: Spot, slant: Point) -> Point { spot.xy() + slant * spot.z }

pub fn path_along(lines: [List<Point>]) -> Text { lines.map(line => path_through(line)).join("") }

// The first point comes twice, so that a path of one point is still drawn as a dot.
pub fn path_through(points: [Point]) -> Text {
  pairs = points.map(point => "{point.x.to_fixed(1)},{point.y.to_fixed(1)}")
  "M{pairs[0]} {pairs.join(" ")}"
}
