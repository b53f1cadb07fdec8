// Finds a place on the pattern for the distance from the wall of each stroke that's been moved.
import vectors { vec2 }
import ../drawing/wall { Area }
import ../rules/pose { Point, Spot }
import ./glasswork { TracedTube }
import ./labels { Label, label_diameter, label_room, most_rings, place_near }

// These are in millimeters, and leave room for a wide font.
const letter_width = 11.0
const padding = 13.0
const height = 22.0

// How far a figure's box is from the middle of its stroke, and how near it may come to others.
const standoff = 18.0
const clearance = 9.0

// To keep off the strokes, a figure will go this many rings of places away, which this reaches
// past.
const near_rings = 4
const neighborhood = 230.0

// Where along a stroke to try, in hundredths. Its arrow is at the middle.
const places_along = [40, 60, 25, 75, 10, 90]

// A line joins the box to `anchor`, which is on the stroke.
pub data Distance { text: Text, box: Area, anchor: Point }

// `depth` is the usual distance, which goes without saying.
pub fn distances_of(tubes: [TracedTube], labels: [Label], depth: F64) -> List<Distance> {
  var taken = labels.map(label => Area.around([label.at]).grown(label_diameter / 2.0))
  var distances = List<Distance>()
  strokes = tubes.flat_map(tube => tube.strokes)
  for spots in strokes {
    from_wall = spots.map(spot => (depth - spot.z).round())
    (some(least), some(greatest)) = (from_wall.min(), from_wall.max()) else continue
    if least == depth and greatest == depth { continue }
    text = if least == greatest { "{least} mm" } else { "{least}–{greatest} mm" }
    half = vec2(letter_width * F64(text.char_count()) + padding, height) / 2.0
    (anchor, at) = place_for(spots, half, taken, strokes)
    distance = Distance { text, box: box_at(at, half), anchor }
    taken.push(distance.box)
    distances.push(distance)
  }

  distances
}

// A point of the stroke, and the middle of its box. That's never put over a number or another
// figure, and over a stroke only if it has to be.
fn place_for(spots: [Spot], half: Point, taken: [Area], strokes: [List<Spot>]) -> (Point, Point) {
  around = Area.around(spots.map(spot => spot.xy())).grown(neighborhood)
  glass = strokes.flat_map(stroke => stroke.filter(spot => around.has(spot.xy())))
  beside = places_beside(spots, half).filter(it => is_free(box_at(it.1, half), taken))
  if beside.first_where(it => is_open(box_at(it.1, half), glass)) is some(place) { return place }

  middle = spots[spots.size / 2].xy()
  nearby = place_near(middle, 0.0, near_rings, at => {
    is_free(box_at(at, half), taken) and is_open(box_at(at, half), glass)
  })

  if nearby is some(at) { return (middle, at) }
  if beside.first() is some(place) { return place }

  // The paper has room for more figures than a full wall has, so this does find a place.
  (middle, place_near(middle, 0.0, most_rings, at => is_free(box_at(at, half), taken)) else middle)
}

fn is_open(box: Area, glass: [Spot]) -> Bool {
  around = box.grown(clearance)
  not glass.any(spot => around.has(spot.xy()))
}

// Some points of the stroke, each with the middle of a box that's to one side of it.
fn places_beside(spots: [Spot], half: Point) -> List<(Point, Point)> {
  places_along.flat_map(share => {
    index = (spots.size - 1) * share / 100
    side = (spots[index + 1] - spots[index]).xy().perpendicular().normalize_or_zero()
    (anchor, offset) = (spots[index].xy(), side * (standoff + side.abs().dot(half)))
    [(anchor, anchor + offset), (anchor, anchor - offset)]
  })
}

fn box_at(middle: Point, half: Point) -> Area { Area { low: middle - half, high: middle + half } }

fn is_free(box: Area, taken: [Area]) -> Bool {
  label_room.has(box.low) and label_room.has(box.high) and not taken.any(other => other.meets(box))
}
