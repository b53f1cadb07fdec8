import ./color { Color }

// Strokes may only share a tube if they're in the same group. `owner` is the index of their shape
// if that has a tube of its own, and none for all the other strokes of their color.
pub data Group { color: Color, owner: Size? = none }

// Each of the groups once, in the order of the list of tubes.
pub fn distinct_groups(groups: [Group]) -> List<Group> {
  claim every group in groups { result.has(group) }
  claim every i, group in result { not result[..i].has(group) }

  var distinct = List<Group>()
  for group in groups.sorted_by(it => (Int(it.color), it.owner else -1)) {
    if not distinct.has(group) { distinct.push(group) }
  }

  distinct
}
