// Chooses the most trustworthy chain of links from each frame to a fixed marker. A frame is a scan
// or a marker, and is known here only by its number.
part proofs/chains

// The square of an error, in square micrometres. Independent errors add up as their squares do.
pub type Variance = i128

// A link, which can be followed either way.
pub data Edge { a: Size, b: Size, variance: Variance } where variance > 0

// A chain is the chain of `previous`, and then one more edge.
pub data Step { previous: Size, edge: Size }

// A marker's own chain has no links, and so no last step.
pub data Chain { marker: Size, variance: Variance, length: Int, last: Step? }

type Candidate { frame: Size, chain: Chain }

// Returns each frame's chain, or none for a frame that no chain reaches. This is Dijkstra's
// algorithm. The graph library's can't break ties by length, and its costs only have 32 bits.
pub fn choose(is_marker: [Bool], edges: [Edge]) -> List<Chain?> {
  // proofs/chains.stet shows what follows from this, for routes of any length.
  claim result.size == is_marker.size and are_best(is_marker, edges, result)

  var edges_at = List.filled(is_marker.size, List<Size>())
  for index, edge in edges {
    edges_at[edge.a].push(index)
    edges_at[edge.b].push(index)
  }

  var candidates = Heap<Candidate>()
  for frame in 0..is_marker.size {
    if is_marker[frame] {
      candidates.push(Candidate { frame, chain: own_chain(frame) }, is_better)
    }
  }

  var chains: List<Chain?> = List.filled(is_marker.size, none)
  while candidates.pop(is_better) is some(best) {
    if chains[best.frame] is not none { continue }
    chains[best.frame] = best.chain
    for index in edges_at[best.frame] {
      edge = edges[index]
      frame = if edge.a == best.frame { edge.b } else { edge.a }
      chain = best.chain.extended(Step { previous: best.frame, edge: index }, edge)
      if chains[frame] is none { candidates.push(Candidate { frame, chain }, is_better) }
    }
  }

  if not are_best(is_marker, edges, chains) { panic("the search finds the best chains") }
  chains
}

fn own_chain(marker: Size) -> Chain { Chain { marker, variance: 0, length: 0, last: none } }

fn Chain.extended(self, step: Step, edge: Edge) -> Chain {
  Chain { marker: @marker, variance: @variance + edge.variance, length: @length + 1, last: step }
}

fn is_better(a: Candidate, b: Candidate) -> Bool { a.chain.rank() < b.chain.rank() }

// The least error wins, then the fewest links, and then the earliest last link.
fn Chain.rank(self) -> (Variance, Int, Int) { (@variance, @length, @last?.edge else -1) }

// Checks the search's answer: every chain is real, and no edge offers a better one.
fn are_best(is_marker: [Bool], edges: [Edge], chains: [Chain?]) -> Bool {
  claim if result {
    chains.size == is_marker.size
      and (every frame in 0..chains.size { is_real(is_marker, edges, chains, frame) })
      and (every edge in edges { offers_nothing(edge, chains) })
  }

  if chains.size != is_marker.size { return false }
  for frame in 0..chains.size {
    if not is_real(is_marker, edges, chains, frame) { return false }
  }

  edges.all(edge => offers_nothing(edge, chains))
}

fn is_real(is_marker: [Bool], edges: [Edge], chains: [Chain?], frame: Size) -> Bool {
  if is_marker[frame] { return chains[frame] == own_chain(frame) }
  chain = chains[frame] else return true
  step = chain.last else return false
  edge = edges.get(step.edge) else return false
  some(some(before)) = chains.get(step.previous) else return false
  edge.joins(step.previous, frame) and before.variance >= 0 and chain == before.extended(step, edge)
}

fn Edge.joins(self, one: Int, other: Int) -> Bool {
  (@a == one and @b == other) or (@a == other and @b == one)
}

fn offers_nothing(edge: Edge, chains: [Chain?]) -> Bool {
  if edge.a >= chains.size or edge.b >= chains.size { return false }
  match (chains[edge.a], chains[edge.b]) {
    (some(a), some(b)) => -edge.variance <= a.variance - b.variance <= edge.variance
    (none, none) => true
    else => false
  }
}
