// Finds the most trustworthy route between two frames. Vetting asks for tens of thousands, so this
// searches from both ends until they meet, and keeps its tables from one search to the next.
import ./chains { Edge, Variance }

// The least error wins, and then the fewest links.
data Cost { variance: Variance, length: Int }

Cost is Ordered

fn Cost.plus(self, other: Cost) -> Cost {
  Cost { variance: @variance + other.variance, length: @length + other.length }
}

// An edge, as seen from one of its ends.
data Exit { edge: Size, to: Size, variance: Variance }

fn Exit.cost(self) -> Cost { Cost { variance: @variance, length: 1 } }

// A route may pass between markers for nothing, so they're all one node. Each scan is its own.
pub type Network {
  nodes: List<Size>,
  exits: List<List<Exit>>,
  pub readonly is_closed: List<Bool>,
  outward: Search,
  inward: Search,
}

pub fn Network.new(is_marker: [Bool], edges: [Edge]) -> Network {
  size = is_marker.size + 1
  nodes: List<Size> =
    List.filled_by(is_marker.size, frame => if is_marker[frame] { 0 } else { frame + 1 })
  var exits = List.filled(size, List<Exit>())
  for index, edge in edges {
    (a, b) = (nodes[edge.a], nodes[edge.b])
    exits[a].push(Exit { edge: index, to: b, variance: edge.variance })
    exits[b].push(Exit { edge: index, to: a, variance: edge.variance })
  }

  is_closed = List.filled(edges.size, false)
  Network { nodes, exits, is_closed, outward: Search(size), inward: Search(size) }
}

// No later route will use the edge.
pub fn Network.close(edit self, edge: Size) { @is_closed[edge] = true }

// Returns the edges of the best route that has none of `avoided`, in order from `start`. Of routes
// with the same cost, it's the one with the earliest edge where they first differ.
pub fn Network.best_route(edit self, start: Size, end: Size, avoided: [Size]) -> List<Size>? {
  claim if result is some(route) {
    every edge in route { not avoided.has(edge) }
  }

  reopened = avoided.filter(edge => not @is_closed[edge])
  for edge in avoided { @is_closed[edge] = true }
  route = @search(@nodes[start], @nodes[end])
  if route is some(found) and found.any(edge => @is_closed[edge]) {
    panic("no route has a closed edge")
  }

  for edge in reopened { @is_closed[edge] = false }
  route
}

fn Network.search(edit self, start: Size, end: Size) -> List<Size>? {
  claim @is_closed == old @is_closed

  if start == end { return [] }
  @outward.restart(start)
  @inward.restart(end)
  var best: Cost? = none
  while @outward.next() is some(out) and @inward.next() is some(back) {
    if best is some(cost) and out.cost.plus(back.cost) >= cost { break }

    // Sharing the work evenly puts off a node with thousands of edges, as the markers' may have.
    if @outward.work + @exits[out.node].size <= @inward.work + @exits[back.node].size {
      @outward.advance(@exits, @is_closed, @inward, edit best)
    } else {
      @inward.advance(@exits, @is_closed, @outward, edit best)
    }
  }

  if best is none { return none }
  @extend_inward()
  @inward.way_back(start)
}

// Each node of each best route is now either one that the outward search has passed, or one whose
// best way to the end is known. This finds that way for the first kind too, the furthest first.
fn Network.extend_inward(edit self) {
  for node in reverse @outward.passed {
    for exit in @exits[node] {
      beyond = @inward.labels[exit.to] else continue
      if @is_closed[exit.edge] { continue }
      label = Label { cost: beyond.cost.plus(exit.cost()), edge: exit.edge, previous: exit.to }
      _ = @inward.offer(node, label)
    }
  }
}

// The best way that's been found from a search's origin to a node, and the last step of it.
data Label { cost: Cost, edge: Int, previous: Size }
data Candidate { cost: Cost, node: Size }

fn is_cheaper(a: Candidate, b: Candidate) -> Bool { a.cost < b.cost }

// Dijkstra's algorithm from one end, a node at a time. `work` counts the edges that it has tried.
type Search {
  labels: List<Label?>,
  labelled: List<Size> = [],
  passed: List<Size> = [],
  candidates: Heap<Candidate> = Heap(),
  work: Int = 0,
}

fn Search.new(size: Size) -> Search { Search { labels: List.filled(size, none) } }

fn Search.restart(edit self, origin: Size) {
  for node in @labelled { @labels[node] = none }
  @labelled.clear()
  @passed.clear()
  @candidates.clear()
  @work = 0
  cost = Cost { variance: 0, length: 0 }
  _ = @offer(origin, Label { cost, edge: -1, previous: origin })
  @candidates.push(Candidate { cost, node: origin }, is_cheaper)
}

fn Search.next(self) -> Candidate? { @candidates.peek() }

// Keeps the better of two labels, or the one with the earlier edge. Returns whether the cost fell.
fn Search.offer(edit self, node: Size, label: Label) -> Bool {
  known = @labels[node] else {
    @labels[node] = label
    @labelled.push(node)
    return true
  }

  is_less = label.cost < known.cost
  if is_less or (label.cost == known.cost and label.edge < known.edge) { @labels[node] = label }
  is_less
}

// Passes the nearest node, and lowers `best` if that joins up with the other search.
fn Search.advance(
  edit self,
  exits: [List<Exit>],
  is_closed: [Bool],
  other: Search,
  edit best: Cost?,
) {
  Candidate { cost: so_far, node } = @candidates.pop(is_cheaper) else panic("there's a next one")
  if @labels[node]?.cost != so_far { return }  // A cheaper way has been found since.
  @passed.push(node)
  @work += exits[node].size
  for exit in exits[node] {
    cost = so_far.plus(exit.cost())
    if is_closed[exit.edge] or (best is some(limit) and cost > limit) { continue }
    if not @offer(exit.to, Label { cost, edge: exit.edge, previous: node }) { continue }
    @candidates.push(Candidate { cost, node: exit.to }, is_cheaper)
    if other.labels[exit.to] is some(rest) {
      whole = cost.plus(rest.cost)
      best = min(whole, best else whole)
    }
  }
}

fn Search.way_back(self, from: Size) -> List<Size> {
  var edges = List<Size>(), node = from
  loop {
    label = @labels[node] else panic("a label's previous node has one too")
    if label.cost.length == 0 { return edges }
    edges.push(label.edge)
    node = label.previous
  }
}
