import random

fn network_of(is_marker: [Bool], rows: [(Int, Int, Int)]) -> Network {
  Network(is_marker, rows.map(((a, b, variance)) => Edge { a, b, variance }))
}

test "a tie goes to fewer edges, and then to the earlier edge from the start" {
  var network =
    network_of(List.filled(4, false), [(0, 1, 1), (0, 2, 1), (2, 3, 1), (1, 3, 1), (3, 0, 2)])
  expect network.best_route(0, 3, []) == [4]
  expect network.best_route(0, 3, [4]) == [0, 3]
  expect network.best_route(3, 0, [4]) == [2, 1]
}

test "a route passes between markers for nothing" {
  var network = network_of([true, true, false, false], [(2, 3, 3), (0, 1, 1), (2, 0, 1), (1, 3, 1)])
  expect network.best_route(2, 3, []) == [2, 3]
  expect network.best_route(1, 2, []) == [2]
}

test "an edge is avoided once, but closed for good" {
  var network = network_of([false, false], [(0, 1, 1), (0, 1, 2)])
  network.close(0)
  expect network.best_route(0, 1, [0, 1]) is none
  expect network.best_route(0, 1, []) == [1]
}

// Improves every frame's best route to `end` until none changes, comparing the routes whole.
fn slow_routes(is_marker: [Bool], edges: [Edge], end: Int, avoided: [Size]) -> List<List<Size>?> {
  var best: List<(Variance, Int, List<Size>)?> = List.filled(is_marker.size, none)
  best[end] = (0, 0, [])
  loop {
    before = copy best
    for frame in 0..is_marker.size {
      var options = [before[frame]].filter_map(own => own)
      for other in 0..is_marker.size {
        if is_marker[frame] and is_marker[other] and before[other] is some(rest) {
          options.push(rest)
        }
      }

      for index, edge in edges {
        if avoided.has(index) or (edge.a != frame and edge.b != frame) { continue }
        (variance, length, rest) = before[edge.a + edge.b - frame] else continue
        options.push((variance + edge.variance, length + 1, [index] + rest))
      }

      best[frame] = options.min()
    }

    if best == before { return best.map(each => each.map(found => found.2)) }
  }
}

test "matches a slow search, among many ties" (seed: u32) {
  var rng = random.new(seed)
  (size, variances) = (2 + rng.below(24), 1 + rng.below(4))
  is_marker = List.filled_by(size, _ => rng.below(10) == 0)
  edges = List.filled_by(rng.below(3 * size) + 1, _ => Edge {
    a: rng.below(size),
    b: rng.below(size),
    variance: 1 + rng.below(variances),
  })

  var network = Network(is_marker, edges)
  for _ in 0..3 {
    end = rng.below(size)
    avoided: List<Size> = List.filled_by(rng.below(4), _ => rng.below(edges.size))
    for start, route in slow_routes(is_marker, edges, end, avoided) {
      expect network.best_route(start, end, avoided) == route
    }
  }
}
