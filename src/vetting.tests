// Compares vetting with a plain model of the rules in README.md and NOTES.md, on small surveys. The
// model's frames stand on a grid of millimetres and turn by right angles, so it only needs whole
// numbers.
import random
import ./archive
import ./conversion { Conversion, Inputs }
import ./report
import ./samples { archived, columns_with_reason, converted }

data Spot { x: Int, y: Int, quarters: Int }  // It's turned to the right.

const origin = Spot { x: 0, y: 0, quarters: 0 }

fn Spot.then(self, inner: Spot) -> Spot {
  var x = inner.x, y = inner.y
  for _ in 0..@quarters { (x, y) = (y, -x) }
  Spot { x: @x + x, y: @y + y, quarters: (@quarters + inner.quarters) % 4 }
}

fn Spot.reversed(self) -> Spot {
  Spot { ..origin, quarters: (4 - @quarters) % 4 }.then(Spot { x: -@x, y: -@y, quarters: 0 })
}

fn Spot.cells(self) -> Text { "{F64(@x) / 1000.0},{F64(@y) / 1000.0},0,{@quarters * 90}" }

data Measurement { name: Text, scan: Int, reference: Int, spot: Spot, error: Int }

// `spots` are the frames' true positions, and the first of them are the markers'.
data Tomb { spots: List<Spot>, markers: Int, links: List<Measurement> }

// Each link is right, and states an error of one of a few sizes, so that many routes tie.
fn exact_tomb(edit rng: random.Rng) -> Tomb {
  markers = 1 + rng.below(3)
  spots = List.filled_by(markers + 1 + rng.below(5), _ => Spot {
    x: rng.below(9000),
    y: rng.below(9000),
    quarters: rng.below(4),
  })

  var links = List<Measurement>()
  for number in 0..1 + rng.below(13) {
    scan = rng.below(spots.size)
    reference = (scan + 1 + rng.below(spots.size - 1)) % spots.size
    spot = spots[reference].reversed().then(spots[scan])
    links.push(Measurement { name: "L{number}", scan, reference, spot, error: 2 + rng.below(3) })
  }

  Tomb { spots, markers, links }
}

// The smaller slips are near the limits, and several links may share one.
fn Measurement.slip(edit self, edit rng: random.Rng) {
  if rng.below(5) == 0 {
    @spot.quarters = (@spot.quarters + 1) % 4
  } else {
    @spot.x += [9, 12, 15, 18, 90, 200][rng.below(6)]
  }
}

fn faulty_tomb(seed: u32) -> Tomb {
  var rng = random.new(seed)
  var tomb = exact_tomb(edit rng)
  for edit link in tomb.links {
    if rng.below(4) == 0 { link.slip(edit rng) }
  }

  tomb
}

// Converts the tomb, with the links that are named in `by_hand` discarded by hand.
fn Tomb.converted(self, vet: Bool, by_hand: [Text] = []) -> Conversion {
  var scans = "scan,unit,axes\n", markers = "marker,east,north,up,heading\n"
  var links: Text = columns_with_reason, annotations = "annotation,scan,x,y,z\n"
  for frame, spot in @spots {
    if frame < @markers {
      markers.add("F{frame},{spot.cells()}\n")
    } else {
      scans.add("F{frame},m,RFU\n")
    }

    annotations.add("N{frame},F{frame},1,2,1\n")
  }

  for link in @links {
    reason = if by_hand.has(link.name) { "Knocked" } else { "" }
    links.add(
      "{link.name},F{link.scan},F{link.reference},{link.spot.cells()} 0 0,{link.error},{reason}\n"
    )
  }

  chambers = "chamber,floor,ceiling,outline\nHall,0,3,0 0; 9 0; 9 9; 0 9"
  converted(Inputs { scans, markers, links, chambers, annotations }, vet)
}

// A route from a scan, which says where that stands as seen from the route's end.
data Walk { names: List<Text>, variance: Int, spot: Spot }

fn Measurement.walk(self) -> Walk {
  Walk { names: [@name], variance: @error * @error, spot: @spot }
}

// Lists every route that doesn't come back to a frame.
fn Tomb.walks(self, from: Int, to: Int, without: [Text], visited: [Int]) -> List<Walk> {
  if from == to { return [Walk { names: [], variance: 0, spot: origin }] }
  var steps = List<(Int, Walk)>(), found = List<Walk>()
  for link in @links.filter(each => not without.has(each.name)) {
    if link.scan == from { steps.push((link.reference, link.walk())) }
    if link.reference == from {
      steps.push((link.scan, Walk { ..link.walk(), spot: link.spot.reversed() }))
    }
  }

  for other in 0..if from < @markers { @markers } else { 0 } {
    steps.push(
      (other, Walk { names: [], variance: 0, spot: @spots[other].reversed().then(@spots[from]) })
    )
  }

  for (next, step) in steps {
    if next == from or visited.has(next) { continue }
    for rest in @walks(next, to, without, visited + [from]) {
      (names, variance) = (step.names + rest.names, step.variance + rest.variance)
      found.push(Walk { names, variance, spot: rest.spot.then(step.spot) })
    }
  }

  found
}

fn Tomb.witness(self, link: Measurement, without: [Text]) -> Walk? {
  walks = @walks(link.scan, link.reference, without + [link.name], [])
  walks.min_by(walk => (walk.variance, walk.names.size, copy walk.names))
}

fn shift_between(a: Walk, b: Walk) -> F64 {
  (F64((a.spot.x - b.spot.x).pow(2) + (a.spot.y - b.spot.y).pow(2)).sqrt() * 10.0).round() / 10.0
}

fn conflict(a: Walk, b: Walk) -> Bool {
  limit = max(10.0, 3.0 * F64(a.variance + b.variance).sqrt())
  shift_between(a, b) > limit or a.spot.quarters != b.spot.quarters
}

fn Walk.listed(self) -> Text { @names.map(name => "link {name}").join(", ") }

// Returns the report's line for each outvoted link.
fn Tomb.model_discards(self) -> List<Text> {
  var gone = List<Text>(), lines = List<(Text, Text)>()
  loop {
    before = gone.size
    for link in @links.sorted_by(each => (-each.error, each.name[..])) {
      if gone.has(link.name) or max(link.scan, link.reference) < @markers { continue }
      if @walks(link.scan, 0, gone, []).is_empty() { continue }
      first = @witness(link, gone) else continue
      second = @witness(link, gone + first.names) else continue
      own = link.walk()
      if conflict(own, first) and conflict(own, second) and not conflict(first, second) {
        degrees = [0, 90, 180, 90][(own.spot.quarters - first.spot.quarters).abs()]
        gap = "{shift_between(own, first).to_fixed(1)} mm and {degrees}.000 degrees"
        lines.push((link.name, "{gap}, outvoted by {first.listed()} and by {second.listed()}"))
        gone.push(link.name)
      }
    }

    if gone.size == before {
      return lines.sorted().map(((name, why)) => "  {name}: {why}")
    }
  }
}

fn discarded_in(done: Conversion) -> List<Text> {
  done.site.survey.discarded.map(link => link.name)
}

test "vetting matches a plain model, in any order of rows" (seed: u32) {
  var tomb = faulty_tomb(seed), rng = random.new(seed)
  expected = tomb.model_discards()
  rng.shuffle(edit tomb.links)
  text = report.text(tomb.converted(true))
  expect text.lines().filter(line => line.contains("outvoted")).join("\n") == expected.join("\n")
}

test "where all links but one fit exactly, none of those is outvoted" (seed: u32) {
  var rng = random.new(seed)
  exact = exact_tomb(edit rng)
  for number, link in exact.links {
    var tomb = copy exact
    tomb.links[number].slip(edit rng)
    expect discarded_in(tomb.converted(true)).all(name => name == link.name)
  }
}

// Every table but links.csv.
fn placed_in(done: Conversion) -> List<Text> {
  archive.tables(done).filter(table => table.name != "links.csv").map(table => table.text())
}

test "scans and annotations are placed as if the discarded rows weren't there" (seed: u32) {
  tomb = faulty_tomb(seed)
  done = tomb.converted(true, by_hand: ["L1"])
  gone = discarded_in(done)
  rest = Tomb { ..tomb, links: tomb.links.filter(link => not gone.has(link.name)) }
  expect placed_in(done) == placed_in(rest.converted(false))
  expect placed_in(done) == placed_in(tomb.converted(false, by_hand: gone))
  expect done.site.unanchored_scans()
    == tomb.converted(false, by_hand: ["L1"]).site.unanchored_scans()
  expect archived(done, "links.csv").rows.map(row => row[0]).sorted()
    == tomb.links.map(link => link.name).sorted()
}
