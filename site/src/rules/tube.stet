import ./backwork { Detour, link, wall_pose }
import ./divide { Chain, divide }
import ./group { Group }
import ./limits { Limits, longest_limit }
import ./mount { Mount }
import ./piece { Piece, Tip }
import ./pose { Pose, Spot }
import ./run { Microns, Run, is_gentle }

part proofs/tube

const too_long = longest_limit * 1000 + 1

// Mounted pieces of one group, with a link from each to the next.
pub type Tube {
  pub readonly limits: Limits,
  pub readonly group: Group,
  pub readonly mounts: List<Mount>,
  pub readonly links: List<Run>,
}
  claim @mounts.size == @links.size + 1
  claim every mount in @mounts { mount.face.piece.group == @group and mount.fits(@limits) }
  claim every run in @links { run.glass == @limits.glass }
  claim every i in 0..@links.size { @mounts[i].onward is not none }
  claim are_linked(@mounts, @links, @limits)
  claim length_of_tube(@mounts, @links) <= @limits.length * 1000

// Whether each link was made to go from the end of its piece to the start of the next.
spec fn are_linked(mounts: [Mount], links: [Run], limits: Limits) -> Bool {
  mounts.size == links.size + 1
    and every i, run in links { is_link(run, mounts[i], mounts[i + 1], limits) }
}

spec fn is_link(run: Run, before: Mount, after: Mount, limits: Limits) -> Bool {
  link_between(before, after, limits) returns _
    and if link_between(before, after, limits) returns made { identical(run, made) }
}

fn link_between(before: Mount, after: Mount, limits: Limits) -> Run {
  link(before.end.top, after.start.top, limits.glass, before.onward else Detour {})
}

spec fn length_of_tube(mounts: [Mount], links: [Run]) -> Int {
  require not mounts.is_empty()

  mounts[0].start.electrode.length
    + mounts.sum(mount => mount.length())
    + links.sum(run => run.length)
    + mounts[mounts.size - 1].end.electrode.length
}

pub fn Tube.pieces(self) -> List<Piece> {
  claim identical(result, @mounts.map(mount => mount.face.piece))

  @mounts.map(mount => mount.face.piece)
}

pub type Finish = lit | painted | electrode

// A face is a piece's glass between its two elbows, which are the sections on each side of it.
pub data Section { finish: Finish, run: Run, is_face: Bool = false }

// Whether no fewer tubes could carry the same pieces, mounted alike and in the same order, within
// these limits.
pub spec fn are_fewest(tubes: [Tube], limits: Limits) -> Bool {
  every others: List<Tube> {
    if carry(others, tubes.flat_map(tube => tube.mounts), limits) { tubes.size <= others.size }
  }
}

spec fn carry(tubes: [Tube], route: [Mount], limits: Limits) -> Bool {
  identical(tubes.flat_map(tube => tube.mounts), route)
    and every tube in tubes { tube.limits == limits }
}

// Links the pieces in the order given, and divides them into as few tubes as that order allows.
pub fn tubes_along(route: [Mount], group: Group, limits: Limits) -> List<Tube> {
  proved require every mount in route { mount.face.piece.group == group and mount.fits(limits) }
  claim if succeeds { identical(result.flat_map(tube => tube.mounts), route) }
  claim if succeeds {
    every tube in result { tube.limits == limits and tube.group == group }
  }

  claim if succeeds { are_fewest(result, limits) }

  if route.is_empty() { return [] }
  links = links_along(route, limits)
  chain = chain_of(route, links, limits)
  bounds = divide(chain)
  var tubes = List<Tube>()
  for i in 1..bounds.size {
    invariant identical(tubes.flat_map(tube => tube.mounts), route[..bounds[i - 1]])

    (from, to) = (bounds[i - 1], bounds[i])
    proof makes_a_tube(route, links, chain, limits, from, to)
    tubes.push(Tube { limits, group, mounts: route[from..to], links: links[from..to - 1] })
  }

  // Any fewer tubes would give a better division of the chain than the best.
  prove every others: List<Tube> {
    if carry(others, route, limits) { tubes.size <= others.size }
  } by {
    if others.size < tubes.size {
      tubes_divide(others, route, links, chain, limits, route.size)
    }
  }

  tubes
}

fn links_along(route: [Mount], limits: Limits) -> List<Run> {
  require not route.is_empty()
  claim if succeeds { are_linked(route, result, limits) }
  claim if succeeds {
    every run in result { run.glass == limits.glass }
  }

  List.filled_by(route.size - 1, i => link_between(route[i], route[i + 1], limits))
}

// A link that mustn't be made counts as too long for any tube.
fn chain_of(route: [Mount], links: [Run], limits: Limits) -> Chain {
  require links.size + 1 == route.size
  claim measures(result, route, links, limits)

  Chain {
    pieces: route.map(mount => Microns(mount.length())),
    links: List.filled_by(links.size, i => if route[i].onward is none {
      too_long
    } else {
      links[i].length
    }),
    starts: route.map(mount => mount.start.electrode.length),
    ends: route.map(mount => mount.end.electrode.length),
    room: limits.length * 1000,
  }
}

// Where the first of the sections begins.
pub fn Tube.start(self) -> Pose { wall_pose(@mounts[0].start.top, @limits.glass) }

// All of the tube's glass, in order. This is what's drawn and measured.
pub fn Tube.sections(self) -> List<Section> {
  claim result.size > 2
  claim every i, section in result {
    (section.finish is :electrode) == (i == 0 or i == result.size - 1)
  }

  claim every section in result {
    every bend in section.run.bends { is_gentle(bend, @limits.glass) }
  }

  claim result.sum(section => section.run.length) <= @limits.length * 1000
  claim result.sum(section => section.run.length) == length_of_tube(@mounts, @links)

  // Each piece is lit and has an elbow at each tip, which is dark unless it's at a cut. The link
  // that follows is dark.
  claim result.size == 4 * @mounts.size + 1
  claim every i, mount in @mounts { shows(result[4 * i + 1..4 * i + 4], mount) }
  claim every i, run in @links { result[4 * i + 4] == Section { finish: :painted, run } }

  claim never panics

  var middle = sections_of(@mounts[0])
  for i, run in @links {
    invariant every section in middle {
      section.finish is not :electrode and section.run.glass == @limits.glass
    }

    invariant middle.sum(section => section.run.length)
      == @mounts[..i + 1].sum(mount => mount.length()) + @links[..i].sum(other => other.length)

    invariant middle.size == 4 * i + 3
    invariant every k in 0..i + 1 { shows(middle[4 * k..4 * k + 3], @mounts[k]) }
    invariant every k in 0..i {
      middle[4 * k + 3] == Section { finish: :painted, run: @links[k] }
    }

    middle.push(Section { finish: :painted, run })
    middle.append(sections_of(@mounts[i + 1]))
  }

  start = Section { finish: :electrode, run: @mounts[0].start.electrode }
  end = Section { finish: :electrode, run: @mounts[@links.size].end.electrode }
  [start] + middle + [end]
}

spec fn shows(sections: [Section], mount: Mount) -> Bool {
  sections.size == 3
    and not sections[0].is_face
    and sections[0].run == mount.start.elbow
    and (sections[0].finish is :lit) == mount.face.piece.start.is_cut
    and sections[1].is_face
    and sections[1].run == mount.run
    and sections[1].finish is :lit
    and not sections[2].is_face
    and sections[2].run == mount.end.elbow
    and (sections[2].finish is :lit) == mount.face.piece.end.is_cut
}

fn sections_of(mount: Mount) -> List<Section> {
  claim shows(result, mount)
  claim result.size > 0 and result.sum(section => section.run.length) == mount.length()
  claim every section in result {
    section.finish is not :electrode and section.run.glass == mount.face.piece.run.glass
  }

  [
    Section { finish: elbow_finish(mount.face.piece.start), run: mount.start.elbow },
    Section { finish: :lit, run: mount.run, is_face: true },
    Section { finish: elbow_finish(mount.face.piece.end), run: mount.end.elbow },
  ]
}

// The elbows at a cut are left bare, so that the stroke's line of light is hardly broken.
fn elbow_finish(tip: Tip) -> Finish {
  if tip.is_cut { :lit } else { :painted }
}

// Its middle line, from the wall to the wall.
pub fn Tube.spots(self) -> List<Spot> {
  claim not result.is_empty()

  var pose = @start()
  pose.trace(@sections().flat_map(section => section.run.bends))
}

pub fn Tube.length(self) -> Microns {
  claim result == length_of_tube(@mounts, @links)
  claim never panics

  @sections().sum(section => section.run.length)
}

pub fn Tube.lit_length(self) -> Microns {
  claim result <= @length()

  @sections().filter(section => section.finish is :lit).sum(section => section.run.length)
}
