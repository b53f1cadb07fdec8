test "a chain that just fits is left whole" {
  expect divide(Chain { pieces: [30, 30], links: [40], room: 100 }) == [0, 2]
  expect divide(Chain { pieces: [30, 30], links: [41], room: 100 }) == [0, 1, 2]
}

test "where there's a choice, the longest link is the one that goes" {
  expect divide(Chain { pieces: [20, 20, 20, 20], links: [5, 15, 5], room: 100 }) == [0, 2, 4]
  expect divide(Chain { pieces: [20, 20, 20, 20], links: [15, 5, 5], room: 100 }) == [0, 1, 4]
}

test "a long link stays if dropping it would cost a tube" {
  expect divide(Chain { pieces: [20, 20, 45, 45], links: [50, 1, 5], room: 100 }) == [0, 2, 4]
}

// The number of tubes and the glass that they take, or none if one is too long.
fn cost(chain: Chain, is_divided: fn(Int) -> Bool) -> (Int, Int)? {
  var tubes: List<Int> = [chain.pieces[0]]
  for i, link in chain.links {
    if is_divided(i) { tubes.push(0) } else { tubes[tubes.size - 1] += link }
    tubes[tubes.size - 1] += chain.pieces[i + 1]
  }

  if tubes.any(length => length > chain.room) { none } else { (tubes.size, tubes.sum()) }
}

test "no other choice of links is better" (pieces: [u8; 7], links: [u8; 6], spare: u8) {
  chain = Chain {
    pieces: pieces.map(n => Size(n)),
    links: links.map(n => Size(n)),
    room: 255 + Int(spare),
  }

  bounds = divide(chain)
  best =
    List.filled_by(64, mask => cost(chain, i => ((mask >> i) & 1) == 1)).filter_map(it => it).min()
  expect cost(chain, i => bounds.has(i + 1)) == best
}
