// The archive's chambers. Each is an outline on the site plan, between a floor and a ceiling.
import big
import vectors { Vec2, vec2 }
import ./conventions { Point }
import ./measures { Millimetres }
import ./placements
import ./quotes { Clue }
import ./sheets { Sheet }

type Corner = Vec2<F64>

pub type Chamber {
  pub readonly name: Text,
  corners: List<Corner>,
  low: Point,  // `low` and `high` are opposite corners of the box around the chamber.
  high: Point,
  pub readonly volume: big.Integer,  // In halves of a cubic micrometre.
}

// Returns the chambers in order of their names.
pub fn read_chambers(text: Str) -> List<Chamber> {
  clue = Clue { columns: ["outline"], fits: is_outline }
  var sheet = Sheet.open("chambers.csv", text, ["chamber", "floor", "ceiling", "outline"], clue)
  var chambers = List<Chamber>()
  while sheet.next() { chambers.push(read_chamber(sheet)) }
  chambers.sort_by(chamber => chamber.name[..])
  chambers
}

fn is_outline(cell: Str) -> Bool { read_corners(cell) is not none }

fn read_chamber(sheet: Sheet) -> Chamber {
  (floor, ceiling) = (sheet.number("floor"), sheet.number("ceiling"))
  if floor >= ceiling { fail sheet.invalid("ceiling", "above the floor") }
  corners = read_corners(sheet.cell("outline"))
    else fail sheet.invalid("outline", "three or more corners, as in 0 0; 4 0; 4 3")

  var low = corners[0], high = corners[0]
  for corner in corners { (low, high) = (low.min(corner), high.max(corner)) }
  (bottom, top) = (Point.of(low, floor), Point.of(high, ceiling))
  if not [bottom, top].all(placements.is_in_range) {
    fail sheet.problem("a coordinate is beyond 10,000 km")
  }

  if not is_simple(corners) { fail sheet.problem("the outline crosses or touches itself") }
  volume = volume_of(corners, ceiling - floor)
  Chamber { name: sheet.name(), corners, low: bottom, high: top, volume }
}

fn read_corners(text: Str) -> List<Corner>? {
  var corners = List<Corner>()
  for pair in text.split(';') {
    some([east, north]) = sheets.numbers(pair) else return none
    corners.push(vec2(east.round_to(6), north.round_to(6)))
  }

  // Drawing programs repeat corners, and often end an outline where it began.
  corners.dedup()
  if corners.first() == corners.last() { _ = corners.pop() }
  if corners.size >= 3 { corners } else { none }
}

fn wall(corners: [Corner], index: Int) -> (Corner, Corner) {
  (corners[index], corners[(index + 1) % corners.size])
}

// Whether the walls meet only at their shared corners. Corners in the wrong order would otherwise
// turn half of a room into the outside.
fn is_simple(corners: [Corner]) -> Bool {
  if corners.size == 3 { return side(corners[0], corners[1], corners[2]) != 0 }
  for first in 0..corners.size {
    last = if first == 0 { corners.size - 1 } else { corners.size }
    for second in first + 2..last {
      if walls_meet(wall(corners, first), wall(corners, second)) { return false }
    }
  }

  true
}

fn walls_meet(first: (Corner, Corner), second: (Corner, Corner)) -> Bool {
  ((a, b), (c, d)) = (first, second)
  (low, high) = (a.min(b).max(c.min(d)), a.max(b).min(c.max(d)))
  if low.x > high.x or low.y > high.y { return false }
  side(a, b, c) * side(a, b, d) <= 0 and side(c, d, a) * side(c, d, b) <= 0
}

// Returns 1 if the point is left of the line from a to b, -1 if it's right of it, or 0. This uses
// whole micrometres, since floats can't tell when three points are exactly in line.
fn side(a: Corner, b: Corner, point: Corner) -> Int {
  area = doubled_area(a, b, point)
  if area > 0 { 1 } else if area < 0 { -1 } else { 0 }
}

// Twice a triangle's area, in square micrometres. It's negative if the corners run clockwise.
fn doubled_area(a: Corner, b: Corner, c: Corner) -> i128 {
  micrometres(b.x - a.x) * micrometres(c.y - a.y) - micrometres(b.y - a.y) * micrometres(c.x - a.x)
}

// This is exact, since with floats an outline that's drawn twice could be smaller than itself. The
// largest chamber's doesn't fit in an i128.
fn volume_of(corners: [Corner], height: F64) -> big.Integer {
  var area: i128 = 0
  for index in 2..corners.size {
    area += doubled_area(corners[0], corners[index - 1], corners[index])
  }

  big.Integer.from_i128(area.abs()).mul(big.Integer.from_i128(micrometres(height)))
}

fn micrometres(metres: F64) -> i128 {
  i128((metres * 1e6).round().to_int() else panic("corners are in range"))
}

// Returns how far inside the chamber a point is, in metres from the nearest wall, floor or ceiling.
// For a point outside, it's the negative of the distance to the chamber.
pub fn Chamber.depth(self, point: Point) -> F64 {
  across = @plan_depth(point.xy())
  upward = min(point.z - @low.z, @high.z - point.z)
  if across < 0.0 and upward < 0.0 { -vec2(across, upward).length() } else { min(across, upward) }
}

fn Chamber.plan_depth(self, point: Corner) -> F64 {
  var nearest = F64.infinity(), is_inside = false
  for index in 0..@corners.size {
    (start, end) = wall(@corners, index)
    (along, offset) = (end - start, point - start)
    fraction = (offset.dot(along) / along.length_squared()).clamp(0.0, 1.0)
    nearest = min(nearest, (offset - along * fraction).length())

    // The point is inside if a line due east from it crosses an odd number of walls.
    if (start.y > point.y) != (end.y > point.y) and offset.x < along.x * (offset.y / along.y) {
      is_inside = not is_inside
    }
  }

  if is_inside { nearest } else { -nearest }
}

// A quick test, which is only true if the point is more than `metres` outside the chamber.
pub fn Chamber.is_far_from(self, point: Point, metres: F64) -> Bool {
  outside = (@low - point).max(point - @high)
  outside.x > metres or outside.y > metres or outside.z > metres
}

// Most annotations are on a wall, and so fall a little to either side of the outline. That's why a
// chamber also takes those that are outside it by no more than the margin.
pub fn depth_if_near(room: Chamber, position: Point, margin: Millimetres) -> Millimetres? {
  claim if result is some(depth) {
    depth == measures.to_millimetres(room.depth(position)) and depth >= -margin
  }

  // That the quick test never hides a chamber is only tested.
  claim if result is none and not room.is_far_from(position, reach(margin)) {
    measures.to_millimetres(room.depth(position)) < -margin
  }

  if room.is_far_from(position, reach(margin)) { return none }
  depth = measures.to_millimetres(room.depth(position))
  if depth >= -margin { depth } else { none }
}

// The margin in metres, with room for the depth's rounding.
fn reach(margin: Millimetres) -> F64 { F64(margin.units) / 10_000.0 + 0.001 }

// Only the inner chamber's corners and the middles of its walls are looked at, so this isn't
// transitive, and a wall may stick out between them.
pub fn is_inside(inner: Chamber, outer: Chamber, margin: Millimetres) -> Bool {
  claim result
    == (inner.volume.value() < outer.volume.value()
      and every index in 0..inner.corners.size { is_wall_near(inner, index, outer, margin) })

  // Most pairs are far apart, and this settles those quickly.
  if outer.is_far_from(Point.of(inner.corners[0], inner.low.z), reach(margin)) { return false }
  if inner.volume.compare(outer.volume) >= 0 { return false }
  for index in 0..inner.corners.size {
    if not is_wall_near(inner, index, outer, margin) { return false }
  }

  true
}

// Whether a wall's first corner and its middle are in or near `outer`, at both floor and ceiling.
fn is_wall_near(inner: Chamber, index: Int, outer: Chamber, margin: Millimetres) -> Bool {
  (start, end) = wall(inner.corners, index)
  [start, (start + end) / 2.0].all(spot => {
    [inner.low.z, inner.high.z].all(
      up => depth_if_near(outer, Point.of(spot, up), margin) is not none
    )
  })
}
