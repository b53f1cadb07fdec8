// Why the best division of a chain gives the fewest tubes: any other tubes would divide it too.
part of tube

// Whether the chain has the lengths of these pieces and links, and all the room that a tube does.
spec fn measures(chain: Chain, route: [Mount], links: [Run], limits: Limits) -> Bool {
  chain.pieces.size == route.size
    and chain.links.size == links.size
    and links.size + 1 == route.size
    and chain.room == limits.length * 1000
    and (every i, mount in route {
      chain.starts[i] == mount.start.electrode.length
        and chain.pieces[i] == mount.length()
        and chain.ends[i] == mount.end.electrode.length
    })
    and every i, run in links {
      chain.links[i] == if route[i].onward is none { too_long } else { run.length }
    }
}

// Any tubes that carry the start of a route give a way to divide that much of its chain.
proof fn tubes_divide(
  tubes: [Tube],
  route: [Mount],
  links: [Run],
  chain: Chain,
  limits: Limits,
  count: Size,
) {
  require are_linked(route, links, limits), measures(chain, route, links, limits)
  require count <= route.size, carry(tubes, route[..count], limits), tubes.size < route.size
  claim any bounds: List<Size> {
    bounds.size == tubes.size + 1 and chain.is_divided_by(bounds, count)
  }

  decreases tubes.size

  if tubes.size == 0 {
    prove chain.is_divided_by([0], count)
  } else {
    last = tubes[tubes.size - 1]
    from = count - last.mounts.size
    prove identical(
      route[..count],
      tubes[..tubes.size - 1].flat_map(tube => tube.mounts) + last.mounts,
    )
    tube_fits(last, route, links, chain, from, count)
    tubes_divide(tubes[..tubes.size - 1], route, links, chain, limits, from)
    prove every bounds: List<Size> {
      if bounds.size == tubes.size and chain.is_divided_by(bounds, from) {
        chain.is_divided_by(bounds + [count], count)
      }
    }
  }
}

proof fn tube_fits(tube: Tube, route: [Mount], links: [Run], chain: Chain, from: Int, to: Int) {
  require are_linked(route, links, tube.limits), measures(chain, route, links, tube.limits)
  require 0 <= from < to <= route.size, identical(tube.mounts, route[from..to])
  claim chain.fits(from, to)

  prove chain.links[from..to - 1] == tube.links.map(run => run.length)
}

// The reverse: what fits in the chain has no link that mustn't be made, and isn't too long.
proof fn makes_a_tube(
  route: [Mount],
  links: [Run],
  chain: Chain,
  limits: Limits,
  from: Int,
  to: Int,
) {
  require measures(chain, route, links, limits), chain.fits(from, to)
  claim every i in from..to - 1 { route[i].onward is not none }
  claim length_of_tube(route[from..to], links[from..to - 1]) <= limits.length * 1000

  prove every length in chain.links[from..to - 1] { length < too_long }
  prove chain.links[from..to - 1] == links[from..to - 1].map(run => run.length)
  prove chain.pieces[from..to] == route[from..to].map(mount => mount.length())
}
