// Shows that chains which pass the check are real, and that no route is more trustworthy.
part of chains

// Whether the steps lead from a marker to the frame, each along one of the edges.
pub spec fn is_route(is_marker: [Bool], edges: [Edge], route: [Step], frame: Int) -> Bool {
  if not 0 <= frame < is_marker.size { return false }
  step = route.last() else return is_marker[frame]
  edge = edges.get(step.edge) else return false
  ((edge.a == step.previous and edge.b == frame) or (edge.b == step.previous and edge.a == frame))
    and is_route(is_marker, edges, route[..route.size - 1], step.previous)
}

pub spec fn variance_along(edges: [Edge], route: [Step]) -> Int {
  step = route.last() else return 0
  edge = edges.get(step.edge) else return 0
  variance_along(edges, route[..route.size - 1]) + edge.variance
}

// The steps that are found by following a frame's chain back.
pub spec fn route_of(chains: [Chain?], frame: Int) -> [Step] {
  decreases if chains.get(frame) is some(some(own)) { max(own.variance, 0) } else { 0 }

  some(some(chain)) = chains.get(frame) else return []
  step = chain.last else return []
  some(some(before)) = chains.get(step.previous) else return []
  if 0 <= before.variance < chain.variance { route_of(chains, step.previous) + [step] } else { [] }
}

// A frame only has a chain if links really lead to it from a marker, with the error that it states.
pub proof fn every_chain_is_a_route(
  is_marker: [Bool],
  edges: [Edge],
  chains: [Chain?],
  frame: Int,
) {
  require are_best(is_marker, edges, chains), 0 <= frame < chains.size
  decreases if chains[frame] is some(own) { max(own.variance, 0) } else { 0 }

  claim if chains[frame] is some(chain) {
    is_route(is_marker, edges, route_of(chains, frame), frame)
      and variance_along(edges, route_of(chains, frame)) == chain.variance
  }

  if chains[frame]?.last is some(step) {
    every_chain_is_a_route(is_marker, edges, chains, step.previous)
  }
}

// A frame that any route reaches has a chain, and that route's error is no less than the chain's.
pub proof fn no_route_is_better(
  is_marker: [Bool],
  edges: [Edge],
  chains: [Chain?],
  route: [Step],
  frame: Int,
) {
  require are_best(is_marker, edges, chains), is_route(is_marker, edges, route, frame)

  claim chains[frame] is some(chain) and chain.variance <= variance_along(edges, route)

  if route.last() is some(step) {
    no_route_is_better(is_marker, edges, chains, route[..route.size - 1], step.previous)
  }
}
