fn edges_of(rows: [(Int, Int, Int)]) -> List<Edge> {
  rows.map(((a, b, variance)) => Edge { a, b, variance })
}

test "two good links beat one poor one, whichever way they point" {
  chains = choose([true, false, false], edges_of([(2, 0, 25), (0, 1, 9), (2, 1, 9)]))
  expect chains[2]
    == Chain { marker: 0, variance: 18, length: 2, last: Step { previous: 1, edge: 2 } }
}

test "a tie goes to fewer links, and then to the earlier last link" {
  chains = choose([true, false, false], edges_of([(0, 1, 9), (1, 2, 16), (0, 2, 25), (2, 0, 25)]))
  expect chains[2]?.last == Step { previous: 0, edge: 2 }
}

test "scans that only link to each other have no chain" {
  chains = choose([true, false, false], edges_of([(1, 2, 1), (2, 1, 1)]))
  expect chains[1] is none and chains[2] is none
}

test "the check refuses a chain that is missing, second best or made up" {
  is_marker = [true, false]
  edges = edges_of([(0, 1, 4), (0, 1, 9)])
  best = Chain { marker: 0, variance: 4, length: 1, last: Step { previous: 0, edge: 0 } }
  second = Chain { ..best, variance: 9, last: Step { previous: 0, edge: 1 } }
  expect are_best(is_marker, edges, [own_chain(0), best])
  expect not are_best(is_marker, edges, [own_chain(0), none])
  expect not are_best(is_marker, edges, [own_chain(0), second])
  expect not are_best(is_marker, [], [own_chain(0), best])
  expect not are_best(is_marker, [], [own_chain(0), own_chain(1)])
}

type Frame = Int where 0 <= it < 6
type SmallVariance = Int where 1 <= it <= 5

// Tries every chain that doesn't revisit a frame, and returns the least variance and length.
fn slow_best(is_marker: [Bool], edges: [Edge], frame: Int, visited: [Int]) -> (Variance, Int)? {
  if is_marker[frame] { return (0, 0) }
  var options = List<(Variance, Int)>()
  for edge in edges {
    for (from, to) in [(edge.a, edge.b), (edge.b, edge.a)] {
      if from != frame or to == frame or visited.has(to) { continue }
      (variance, length) = slow_best(is_marker, edges, to, visited + [frame]) else continue
      options.push((variance + edge.variance, length + 1))
    }
  }

  options.min()
}

test "matches a search of every chain" (
  markers: [Frame; 2],
  rows: [(Frame, Frame, SmallVariance); 8],
) {
  is_marker = List.filled_by(6, frame => markers.any(marker => marker == frame))
  edges = rows.map(((a, b, variance)) => Edge { a, b, variance })
  for frame, chain in choose(is_marker, edges) {
    expect chain.map(found => (found.variance, found.length))
      == slow_best(is_marker, edges, frame, [])
  }
}
