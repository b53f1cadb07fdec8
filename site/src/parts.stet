// The figures for the list of tubes.
import fields
import ./rules/backwork { wall_depth }
import ./rules/color { Color }
import ./rules/run { Microns }
import ./rules/tube { Tube }

// `unlit` is the glass that's painted out, and the electrodes.
pub data Part {
  number: Int,
  color: Color,
  is_own_tube: Bool,
  strokes: Int,
  cut_strokes: Int,
  lit: Int,
  unlit: Int,
  length: Int,
}

pub Part is fields.Fields

pub fn parts_list(tubes: [Tube]) -> List<Part> {
  claim result.size == tubes.size
  claim every i, part in result {
    part.number == i + 1
      and part.color == tubes[i].group.color
      and part.is_own_tube == (tubes[i].group.owner is not none)
      and part.strokes + part.cut_strokes == tubes[i].mounts.size
      and part.lit + part.unlit == part.length
      and (part.length * 10_000 - tubes[i].length()).abs() <= 5000
  }

  claim never panics

  List.filled_by(tubes.size, index => {
    tube = tubes[index]
    cut_strokes = tube.pieces().count(piece => piece.is_cut())
    (lit, length) = (centimeters(tube.lit_length()), centimeters(tube.length()))
    Part {
      number: index + 1,
      color: tube.group.color,
      is_own_tube: tube.group.owner is not none,
      strokes: tube.mounts.size - cut_strokes,
      cut_strokes,
      lit,
      unlit: length - lit,
      length,
    }
  })
}

// Lengths are rounded once, here, so that the figures on the page add up.
fn centimeters(length: Microns) -> Int { (length + 5000) / 10_000 }

pub fn meters(length_in_centimeters: Int) -> Text {
  "{length_in_centimeters / 100}.{(length_in_centimeters % 100).zero_pad(2)} m"
}

pub fn Part.contents(self) -> Text {
  match (@strokes, @cut_strokes) {
    (_, 0) => "{@strokes}"
    (0, _) => "{@cut_strokes} cut"
    else => "{@strokes} and {@cut_strokes} cut"
  }
}

// How many strokes were too long for any tube.
pub fn count_cut_strokes(tubes: [Tube]) -> Int {
  tubes.sum(tube => tube.pieces().count(piece => piece.span.from == 0 and piece.is_cut()))
}

// The shapes that should each have been one tube, and are in several.
pub fn divided_owners(tubes: [Tube]) -> Set<Size> {
  claim every owner: Size {
    result.has(owner) == (tubes.count(tube => tube.group.owner == owner) > 1)
  }

  var seen = Set<Size>(), divided = Set<Size>()
  for done, tube in tubes {
    invariant every shape: Size {
      count = tubes[..done].count(other => other.group.owner == shape)
      seen.has(shape) == (count > 0) and divided.has(shape) == (count > 1)
    }

    owner = tube.group.owner else continue
    if seen.has(owner) { divided.add(owner) }
    seen.add(owner)
  }

  divided
}

// How many millimeters it is from the wall to the middle line of the foremost glass.
pub fn depth_of(tubes: [Tube]) -> Int {
  var depth = 0.0
  for tube in tubes {
    for spot in tube.spots() { depth = max(depth, wall_depth(tube.limits.glass) - spot.z) }
  }

  depth.round().to_int_clamped()
}

expect meters(205) == "2.05 m"
