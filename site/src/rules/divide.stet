// Chooses the links at which to divide a chain of pieces that's too long for one tube.
import ./run { Microns, joined }

// The lengths of some pieces, and of the link after each but the last. A tube that starts or ends
// with a piece also needs that piece's electrode from `starts` or `ends`. `room` is what it holds.
pub data Chain {
  pieces: List<Microns>,
  links: List<Microns>,
  starts: List<Microns>,
  ends: List<Microns>,
  room: Microns,
} where links.size + 1 == pieces.size and starts.size == pieces.size and ends.size == pieces.size

pub spec fn Chain.length(self, from: Int, to: Int) -> Int {
  require 0 <= from < to <= @pieces.size

  @starts[from] + @pieces[from..to].sum() + @links[from..to - 1].sum() + @ends[to - 1]
}

pub spec fn Chain.fits(self, from: Int, to: Int) -> Bool {
  0 <= from < to <= @pieces.size and @length(from, to) <= @room
}

// Whether the first `count` pieces all go in tubes, if there's one from each bound to the next.
pub spec fn Chain.is_divided_by(self, bounds: [Size], count: Int) -> Bool {
  bounds.size > 0
    and bounds[0] == 0
    and bounds[bounds.size - 1] == count
    and every i in 1..bounds.size { @fits(bounds[i - 1], bounds[i]) }
}

pub spec fn Chain.is_best_divided_by(self, bounds: [Size], count: Int) -> Bool {
  @is_divided_by(bounds, count) and every other: List<Size> {
    if @is_divided_by(other, count) { bounds.size <= other.size }
  }
}

// A way to divide the start of the chain, and how much glass it takes.
type Plan { bounds: List<Size>, glass: Microns }

// Makes as few tubes as it can. Of the ways to do that, it takes the one that needs the least
// glass, since the link at a division is never made.
pub fn divide(chain: Chain) -> List<Size> {
  require every i, length in chain.pieces { chain.starts[i] + length + chain.ends[i] <= chain.room }
  claim chain.is_best_divided_by(result, chain.pieces.size)

  var plans: List<Plan> = [Plan { bounds: [0], glass: 0 }]
  for count in 1..chain.pieces.size + 1 {
    invariant plans.size == count

    // Each plan is the best there is for as many pieces as its index.
    invariant every i, plan in plans { chain.is_best_divided_by(plan.bounds, i) }

    plans.push(next_plan(chain, plans))
  }

  plans[chain.pieces.size].bounds
}

// Given the best plan for each smaller number of pieces, tries each start for the last tube.
fn next_plan(chain: Chain, plans: [Plan]) -> Plan {
  proved require 0 < plans.size <= chain.pieces.size and chain.fits(plans.size - 1, plans.size)
  proved require every i, plan in plans { chain.is_best_divided_by(plan.bounds, i) }
  claim chain.is_best_divided_by(result.bounds, plans.size)

  to = plans.size
  var best = to - 1, rest = joined(chain.pieces[to - 1], chain.ends[to - 1])
  var least_glass = joined(plans[best].glass, joined(chain.starts[best], rest))
  for from in reverse 0..to - 1 {
    invariant chain.starts[from] + rest == chain.length(from, to) and chain.fits(best, to)
    invariant every other in from..to {
      if chain.fits(other, to) { plans[best].bounds.size <= plans[other].bounds.size }
    }

    rest = joined(rest, joined(chain.pieces[from], chain.links[from]))
    length = joined(chain.starts[from], rest)
    glass = joined(plans[from].glass, length)
    is_better = (plans[from].bounds.size, glass) < (plans[best].bounds.size, least_glass)
    if length <= chain.room and is_better { (best, least_glass) = (from, glass) }
  }

  // Any other division, without its last tube, is no better than the plan for that many pieces.
  prove every other: List<Size> {
    if chain.is_divided_by(other, to) { plans[best].bounds.size < other.size }
  } by {
    if chain.is_divided_by(other, to) {
      prove chain.is_divided_by(other[..other.size - 1], other[other.size - 2])
    }
  }

  Plan { bounds: plans[best].bounds + [to], glass: least_glass }
}
