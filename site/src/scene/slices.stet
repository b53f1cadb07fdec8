// Slices the glass by depth. Each view draws every tube whole, and then draws the slices over them
// from back to front, so that the nearer glass is on top wherever two cross.
import ../rules/backwork { layer_depth }
import ../rules/glass { Glass }
import ../rules/line { length_of }
import ../rules/pose { Point, Spot }
import ../rules/tube { Finish }
import ./glasswork { Stretch, TracedTube, flatten, path_through }

// What a slice has of one tube. That's drawn with square ends, which leave no seam on the whole
// tube below, so `tips` has the real ends of its lit glass, which are round.
pub data Sliver { tube: TracedTube, tips: List<Spot> = [] }

// A greater index is further back. `is_over_lit` says whether any lit glass is behind the slice.
pub data Slice { key index: Int, slivers: List<Sliver>, is_over_lit: Bool }

pub fn slices_of(tubes: [TracedTube], glass: Glass) -> List<Slice> {
  // Glass that's clear is further apart in depth than this, wherever it seems to cross.
  thickness = layer_depth(glass) / 2.0
  var found = Map<Int, List<Sliver>>(), last_lit = Int.min_value()
  for tube in tubes {
    for stretch in tube.stretches {
      cuts = cut_up(stretch.spots, thickness)
      var passed = 0.0
      for i, (index, spots) in cuts {
        edit slivers = found.get_or_insert(index, [])
        if slivers.last()?.tube.number != tube.number {
          slivers.push(Sliver {
            tube: TracedTube { id: tube.id, number: tube.number, color: tube.color, stretches: [] },
          })
        }

        edit sliver = slivers[slivers.size - 1]
        sliver.tube.stretches.push(Stretch { finish: stretch.finish, spots, passed })
        passed += length_of(spots.map(spot => spot.xy()))
        if stretch.finish is not :lit { continue }
        last_lit = max(last_lit, index)
        if i == 0 { sliver.tips.push(spots[0]) }
        if i == cuts.size - 1 { sliver.tips.push(spots[spots.size - 1]) }
      }
    }
  }

  found
    .map((index, slivers) => Slice { index, slivers, is_over_lit: index < last_lit })
    .sorted_by(slice => -slice.index)
}

// Each part of a line that's in one slice, with that slice's index.
fn cut_up(spots: [Spot], thickness: F64) -> List<(Int, List<Spot>)> {
  var cuts = List<(Int, List<Spot>)>()
  var index = slice_at(spots[0], thickness), part: List<Spot> = [spots[0]]
  for i in 1..spots.size {
    (from, to) = (spots[i - 1], spots[i])
    while index != slice_at(to, thickness) {
      next = if index < slice_at(to, thickness) { index + 1 } else { index - 1 }
      edge = from.mix(to, (F64(index + next) / 2.0 * thickness - from.z) / (to.z - from.z))
      cuts.push((index, part + [edge]))
      (index, part) = (next, [edge])
    }

    part.push(to)
  }

  cuts + [(index, part)]
}

fn slice_at(spot: Spot, thickness: F64) -> Int {
  (spot.z / thickness).round().to_int() else panic("a spot's depth is a number")
}

fn Sliver.has(self, finish: Finish) -> Bool {
  @tube.stretches.any(stretch => stretch.finish == finish)
}

// A dot at each tip.
pub fn Sliver.tips_path(self, slant: Point) -> Text {
  @tips.map(tip => path_through([flatten(tip, slant)])).join("")
}

pub fn Slice.lines(self, finish: Finish, slant: Point) -> List<List<Point>> {
  @slivers.flat_map(sliver => sliver.tube.lines(finish, slant))
}

pub fn Slice.lit_slivers(self) -> List<Sliver> { @slivers.filter(sliver => sliver.has(:lit)) }

pub fn Slice.stretches(self, finish: Finish) -> List<Stretch> {
  @slivers.flat_map(sliver => sliver.tube.stretches).filter(stretch => stretch.finish == finish)
}
