// Sets a sign's glass apart. Each piece in turn looks for a better seat among all the others, for a
// few rounds, and then each link looks for a way between them. The search may fail or give up, so
// clash.stet and cover.stet measure whatever it leaves.
import ./backwork { Detour }
import ./crowd { Crowd, Obstacle }
import ./detours { Gap }
import ./glass { Glass }
import ./limits { Limits }
import ./mount { Mount }
import ./run { too_much_glass }
import ./seat { Freedom, Seat, reseated, uncovered }
import ./tube { Tube }

const rounds: List<Freedom> = [:elbows, :level, :level, :ramps, :ramps, :ramps, :elbows]

// All that tells one search from another. `clear` and `redo` start from a flat sign, and may move
// any piece. `mend` starts from one that's been cleared, and only moves a piece to uncover lit
// glass. Together they're about a second's work, and many times what an ordinary sign needs.
pub table Aim | minds_covers: Bool | only_uncovers: Bool | seating_effort: F64 {
  clear       | false              | false               | 16_000_000.0
  mend        | true               | true                | 4_000_000.0
  redo        | true               | false               | 8_000_000.0
}

const linking_effort = 4_000_000.0

// A round may only use this much of what's left, so that a tangle can't starve the later ones.
const share_per_round = 0.35

// Keeps the order and directions of the pieces in some tubes.
pub fn set_apart(tubes: [Tube], limits: Limits, aim: Aim) -> List<Mount> {
  spec given = tubes.flat_map(tube => tube.mounts)
  proved require every tube in tubes { tube.limits == limits }
  claim identical(result.map(mount => mount.face.piece), given.map(mount => mount.face.piece))
  claim every mount in result { mount.fits(limits) }
  claim terminates
  claim never panics except [too_much_glass]

  // Without these steps, the proof that the mounts fit takes a long search.
  prove every tube in tubes {
    every mount in tube.mounts { mount.fits(limits) }
  }

  prove every mount in given { mount.fits(limits) }

  var seats = List<Seat>()
  for done, mount in tubes.flat_map(tube => tube.mounts) {
    invariant seats.size == done and every i, seat in seats { identical(seat.mount, given[i]) }

    seats.push(Seat(mount))
  }

  order = by_crowding(seats.map(seat => Seat(Mount.flat(seat.mount.face.piece))), limits.glass)
  reseat(edit seats, order, limits, aim)
  tube_ends = Set.of(tubes.map(tube => tube.mounts[tube.links.size].face.piece.span))
  was_linked = seats.map(seat => not tube_ends.has(seat.mount.face.piece.span))
  ways = ways_onward(seats, order, was_linked, limits.glass, aim.minds_covers)
  var mounts = List<Mount>()
  for done, seat in seats {
    invariant mounts.size == done
    invariant every i, mount in mounts { mount.stands_in_for(given[i], limits) }

    var mount = copy seat.mount
    mount.onward = ways[done]
    mounts.push(mount)
  }

  mounts
}

// Those that are least crowded when they lie flat come first, since they're the likeliest to be
// cleared before the effort is spent.
fn by_crowding(seats: [Seat], glass: Glass) -> List<Size> {
  claim every i in result { i < seats.size }

  crowding = List.filled_by(seats.size, i => {
    var crowd = Crowd(beside_seat(seats, i), glass, 0.0)
    face = seats[i].face.strand
    crowd.clashes(face).size * 10 / (face.spots.size + 1)
  })

  List.filled_by(seats.size, i => Size(i)).sorted_by(i => crowding[i])
}

fn reseat(edit seats: List<Seat>, order: [Size], limits: Limits, aim: Aim) {
  proved require every i in order { i < seats.size }
  claim seats.size == old seats.size
  claim every i, seat in seats { seat.mount.stands_in_for((old seats)[i].mount, limits) }

  var left = aim.seating_effort
  for freedom in rounds {
    var effort = left * share_per_round
    left -= effort
    for i in order {
      if effort <= 0.0 { break }
      var crowd = Crowd(beside_seat(seats, i), limits.glass, effort, aim.minds_covers)
      seats[i] = if aim.only_uncovers {
        uncovered(copy seats[i], freedom, limits, edit crowd)
      } else {
        reseated(copy seats[i], freedom, limits, edit crowd)
      }

      effort = crowd.effort
    }

    left += effort
  }
}

fn beside_seat(seats: [Seat], index: Size) -> List<Frozen<Obstacle>> {
  require index < seats.size

  obstacles_in(seats[..index]) + obstacles_in(seats[index + 1..])
}

fn obstacles_in(seats: [Seat]) -> List<Frozen<Obstacle>> {
  var obstacles = List<Frozen<Obstacle>>()
  for seat in seats {
    obstacles.push(seat.face)
    obstacles.push(seat.start)
    obstacles.push(seat.end)
  }

  obstacles
}

// The given sign's links keep their places if they're clear, and its others then go round them.
// Those that it didn't make come last, in case the tubes are now better divided elsewhere.
table Pass | is_for_old_links: Bool | may_detour: Bool {
  keep     | true                   | false
  reroute  | true                   | true
  add      | false                  | true
}

fn ways_onward(
  seats: [Seat],
  order: [Size],
  was_linked: [Bool],
  glass: Glass,
  minds_covers: Bool,
) -> List<Detour?> {
  proved require was_linked.size == seats.size and every i in order { i < seats.size }
  claim result.size == seats.size

  var ways: List<Detour?> = List.filled(seats.size, none)
  var links = List<Frozen<Obstacle>>(), effort = linking_effort
  for pass in Pass.all {
    for i in order {
      if i + 1 == seats.size { continue }
      (before, after) = (seats[i].mount, seats[i + 1].mount)
      if before.face.piece.group != after.face.piece.group { continue }
      if was_linked[i] != pass.is_for_old_links or ways[i] is not none { continue }

      gap = Gap { end: before.end.top, start: after.start.top, glass }
      var crowd = Crowd(beside_link(seats, i) + links, glass, effort, minds_covers)
      if gap.clear_link(pass.may_detour, edit crowd) is some((detour, strand)) {
        ways[i] = detour
        links.push(Frozen.of(Obstacle { role: :painted, strand: Frozen.of(strand) }))
      } else if pass is :reroute and not gap.can_divide(edit crowd) {
        // Dividing the tube wouldn't clear it either.
        ways[i] = Detour {}
      }

      effort = crowd.effort
    }
  }

  ways
}

// All the glass but the two legs that the link after this seat joins.
fn beside_link(seats: [Seat], index: Size) -> List<Frozen<Obstacle>> {
  require index + 1 < seats.size

  (before, after) = (seats[index], seats[index + 1])
  obstacles_in(seats[..index])
    + [before.start, before.face, after.face, after.end]
    + obstacles_in(seats[index + 2..])
}
