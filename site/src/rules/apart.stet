// Sets a sign's glass apart. Each piece in turn looks for a better seat among all the others, for a
// few rounds. The search may fail or give up, so clash.stet measures whatever it leaves.
import ./crowd { Crowd }
import ./limits { Limits }
import ./mount { Mount }
import ./seat { Freedom, Seat, reseated }
import ./strand { Strand }
import ./tube { Tube }

const rounds: List<Freedom> = [:elbows, :depth, :depth, :depth, :elbows]

// This is under a second's work, and many times what an ordinary sign needs.
const seating_effort = 10_000_000.0

pub fn set_apart(tubes: [Tube], limits: Limits) -> List<Mount> {
  var seats = tubes.flat_map(tube => tube.mounts).map(mount => Seat(mount))
  var effort = seating_effort
  for freedom in rounds {
    for i in 0..seats.size {
      if effort <= 0.0 { break }
      var crowd = Crowd(strands_of(seats, i), limits.glass, effort)
      seats[i] = reseated(copy seats[i], freedom, limits, edit crowd)
      effort = crowd.effort
    }
  }

  seats.map(seat => seat.mount)
}

fn strands_of(seats: [Seat], except: Size) -> List<Frozen<Strand>> {
  var strands = List<Frozen<Strand>>()
  for i, seat in seats {
    if i != except { strands.extend([seat.lit, seat.start, seat.end]) }
  }

  strands
}
