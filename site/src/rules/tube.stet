import ./backwork { diving_elbow, electrode, electrode_length, link, rising_elbow, wall_pose }
import ./color { Color }
import ./divide { Chain, divide }
import ./limits { Limits }
import ./piece { Piece, Tip }
import ./pose { Pose }
import ./run { Microns, Run, is_gentle }

// Pieces of one color, with a link from each to the next.
pub type Tube {
  pub readonly limits: Limits,
  pub readonly color: Color,
  pub readonly pieces: List<Piece>,
  pub readonly links: List<Run>,
}
  claim @pieces.size == @links.size + 1
  claim every piece in @pieces { piece.color == @color and piece.run.glass == @limits.glass }
  claim every run in @links { run.glass == @limits.glass }
  claim @pieces.sum(piece => piece.length()) + @links.sum(run => run.length) <= @limits.room()

pub type Finish = lit | painted | electrode

pub data Section { finish: Finish, run: Run }

// Links the pieces in the order given, and divides them into as few tubes as that order allows.
pub fn tubes_along(route: [Piece], color: Color, limits: Limits) -> List<Tube> {
  proved require every piece in route { piece.color == color and piece.fits(limits) }
  claim identical(result.flat_map(tube => tube.pieces), route)
  claim every tube in result { tube.limits == limits }

  // A tube is only divided if it has to be: no other choice of links would make fewer.
  claim every other: List<Size> {
    if not route.is_empty()
        and chain_of(route, links_along(route, limits), limits).is_divided_by(other, route.size) {
      result.size <= other.size - 1
    }
  }

  if route.is_empty() { return [] }
  links = links_along(route, limits)
  bounds = divide(chain_of(route, links, limits))
  var tubes = List<Tube>()
  for i in 1..bounds.size {
    invariant identical(tubes.flat_map(tube => tube.pieces), route[..bounds[i - 1]])

    (from, to) = (bounds[i - 1], bounds[i])
    tubes.push(Tube { limits, color, pieces: route[from..to], links: links[from..to - 1] })
  }

  tubes
}

fn links_along(route: [Piece], limits: Limits) -> List<Run> {
  List.filled_by(
    route.size - 1,
    i => link(route[i].end.pose, route[i + 1].start.pose, limits.glass),
  )
}

fn chain_of(route: [Piece], links: [Run], limits: Limits) -> Chain {
  Chain {
    pieces: route.map(piece => Microns(piece.length())),
    links: links.map(run => run.length),
    room: limits.room(),
  }
}

// Where the first of the sections begins.
pub fn Tube.start(self) -> Pose { wall_pose(@pieces[0].start.pose, @limits.glass) }

// All of the tube's glass, in order. This is what's drawn and measured.
pub fn Tube.sections(self) -> List<Section> {
  claim result.size > 2
  claim every i, section in result {
    (section.finish is :electrode) == (i == 0 or i == result.size - 1)
  }

  claim every section in result {
    every bend in section.run.bends { is_gentle(bend, @limits.glass) }
  }

  claim result.sum(section => section.run.length) <= @limits.length * 1000

  end = Section { finish: :electrode, run: electrode(@limits.glass) }
  var middle = sections_of(@pieces[0])
  for i, run in @links {
    invariant every section in middle {
      section.finish is not :electrode and section.run.glass == @limits.glass
    }

    invariant middle.sum(section => section.run.length)
      == @pieces[..i + 1].sum(piece => piece.length()) + @links[..i].sum(other => other.length)

    middle.push(Section { finish: :painted, run })
    middle.append(sections_of(@pieces[i + 1]))
  }

  [end] + middle + [end]
}

fn sections_of(piece: Piece) -> List<Section> {
  claim result.size > 0 and result.sum(section => section.run.length) == piece.length()
  claim every section in result {
    section.finish is not :electrode and section.run.glass == piece.run.glass
  }

  [
    Section { finish: elbow_finish(piece.start), run: rising_elbow(piece.run.glass) },
    Section { finish: :lit, run: piece.run },
    Section { finish: elbow_finish(piece.end), run: diving_elbow(piece.run.glass) },
  ]
}

// The elbows at a cut are left bare, so that the stroke's line of light is hardly broken.
fn elbow_finish(tip: Tip) -> Finish {
  if tip.is_cut { :lit } else { :painted }
}

pub fn Tube.length(self) -> Microns { @sections().sum(section => section.run.length) }

pub fn Tube.lit_length(self) -> Microns {
  @sections().filter(section => section.finish is :lit).sum(section => section.run.length)
}
