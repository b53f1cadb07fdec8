// Why linking one group after another loses no piece, and leaves each group divided well.
part of routing

// Whether the tubes have the pieces that are in these groups, and no others.
spec fn carry_just(tubes: [Tube], pieces: [Piece], groups: [Group]) -> Bool {
  opaque

  carry_the_same(pieces_in(tubes), pieces.filter(piece => groups.has(piece.group)))
    and every piece in pieces_in(tubes) {
      any given in pieces { identical(piece, given) }
    }
}

proof fn carry_another_group(
  tubes: [Tube],
  made: [Tube],
  mounts: [Mount],
  groups: [Group],
  done: Size,
) {
  spec pieces = mounts.map(mount => mount.face.piece)

  require done < groups.size, not groups[..done].has(groups[done])
  require carry_just(tubes, pieces, groups[..done])
  require identical(
    made.flat_map(tube => tube.mounts),
    mounts.filter(mount => mount.face.piece.group == groups[done]),
  )

  claim carry_just(tubes + made, pieces, groups[..done + 1])

  prove identical(pieces_in(made), pieces.filter(piece => piece.group == groups[done]))
  prove identical(pieces_in(tubes + made), pieces_in(tubes) + pieces_in(made))
  prove every stroke: Int {
    every step: Int {
      carriers(pieces_in(tubes + made), stroke, step)
        == carriers(pieces.filter(piece => groups[..done + 1].has(piece.group)), stroke, step)
    }
  } by {
    carriers_add_up(pieces, groups, done, stroke, step)
  }
}

proof fn carriers_add_up(pieces: [Piece], groups: [Group], done: Size, stroke: Int, step: Int) {
  require done < groups.size, not groups[..done].has(groups[done])
  claim carriers(pieces.filter(piece => groups[..done + 1].has(piece.group)), stroke, step)
    == carriers(pieces.filter(piece => groups[..done].has(piece.group)), stroke, step)
      + carriers(pieces.filter(piece => piece.group == groups[done]), stroke, step)

  if pieces.size > 0 {
    carriers_add_up(pieces[..pieces.size - 1], groups, done, stroke, step)
  }
}

proof fn carry_every_group(tubes: [Tube], pieces: [Piece], groups: [Group]) {
  require carry_just(tubes, pieces, groups), every piece in pieces { groups.has(piece.group) }
  claim carry_the_same(pieces_in(tubes), pieces)
  claim every piece in pieces_in(tubes) {
    any given in pieces { identical(piece, given) }
  }
}

proof fn stay_divided_well(tubes: [Tube], made: [Tube], group: Group, limits: Limits) {
  require are_divided_well(tubes, limits), every tube in tubes { tube.group != group }
  require are_fewest(made, limits)
  require every tube in made { tube.limits == limits and tube.group == group }
  claim are_divided_well(tubes + made, limits)

  // The new tubes are all there are of their group, and the other groups keep theirs.
  prove every other: Group {
    identical(
      (tubes + made).filter(tube => tube.group == other),
      if other == group { made } else { tubes.filter(tube => tube.group == other) },
    )
  }
}
