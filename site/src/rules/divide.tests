fn chain_of(pieces: [Microns], links: [Microns]) -> Chain {
  electrodes = List.filled(pieces.size, Microns(5))
  Chain { pieces, links, starts: electrodes, ends: electrodes, room: 110 }
}

test "a chain that just fits is left whole" {
  expect divide(chain_of([30, 30], [40])) == [0, 2]
  expect divide(chain_of([30, 30], [41])) == [0, 1, 2]
}

test "where there's a choice, the longest link is the one that goes" {
  expect divide(chain_of([20, 20, 20, 20], [5, 15, 5])) == [0, 2, 4]
  expect divide(chain_of([20, 20, 20, 20], [15, 5, 5])) == [0, 1, 4]
}

test "a long link stays if dropping it would cost a tube" {
  expect divide(chain_of([20, 20, 45, 45], [50, 1, 5])) == [0, 2, 4]
}

// The number of tubes and the glass that they take, or none if one is too long.
fn cost(chain: Chain, is_divided: fn(Int) -> Bool) -> (Int, Int)? {
  var tubes: List<Int> = [chain.starts[0] + chain.pieces[0]]
  for i, link in chain.links {
    tubes[tubes.size - 1] += if is_divided(i) { chain.ends[i] } else { link }
    if is_divided(i) { tubes.push(chain.starts[i + 1]) }
    tubes[tubes.size - 1] += chain.pieces[i + 1]
  }

  tubes[tubes.size - 1] += chain.ends[chain.links.size]
  if tubes.any(length => length > chain.room) { none } else { (tubes.size, tubes.sum()) }
}

test "no other choice of links is better" (
  pieces: [u8; 7],
  links: [u8; 6],
  electrodes: [(u8, u8); 7],
  spare: u8,
) {
  chain = Chain {
    pieces: pieces.map(n => Size(n)),
    links: links.map(n => Size(n)),
    starts: electrodes.map(it => Size(it.0 / 8)),
    ends: electrodes.map(it => Size(it.1 / 8)),
    room: 255 + 2 * 31 + Int(spare),
  }

  bounds = divide(chain)
  best =
    List.filled_by(64, mask => cost(chain, i => ((mask >> i) & 1) == 1)).filter_map(it => it).min()
  expect cost(chain, i => bounds.has(i + 1)) == best
}
