import vectors { vec3 }
import ./measures
import ./samples

fn chamber_with(outline: Str, heights: Str = "0,3") -> Chamber {
  read_chambers("chamber,floor,ceiling,outline\nA,{heights},{outline}\n")[0]
}

fn problem_in(outline: Str, heights: Str = "0,3") -> Text {
  _ = chamber_with(outline, heights) catch e { return e.message }
  "no problem"
}

test "depth is to the nearest wall, floor or ceiling of an L-shaped room" {
  room = chamber_with(each("0 0; 8 0; 8 4; 4 4; 4 8; 0 8", "0 8; 4 8; 4 4; 8 4; 8 0; 0 0; 0 8"))
  expect room.depth(vec3(1.0, 4.0, 1.5)) == 1.0
  expect room.depth(vec3(2.0, 2.0, 0.25)) == 0.25 and room.depth(vec3(2.0, 2.0, 2.5)) == 0.5
  expect room.depth(vec3(3.625, 3.5, 1.5)) == 0.625  // The inner corner is nearest.
  expect room.depth(vec3(8.0, 2.0, 1.5)) == 0.0
  expect room.depth(vec3(5.0, 6.0, 1.5)) == -1.0  // This is in the room's box, but not in the room.
  expect room.depth(vec3(-2.0, 4.0, 1.5)) == -2.0  // This is in line with a wall.
  expect room.depth(vec3(-3.0, 2.0, 7.0)) == -5.0
}

test "the quick test never hides a chamber that's within reach" (place: [i8; 3], reach: u8) {
  room = chamber_with("0 0; 8 1; 3 7")
  point = vec3(F64(place[0]), F64(place[1]), F64(place[2])) / 8.0
  expect not room.is_far_from(point, F64(reach) / 8.0) or room.depth(point) < -F64(reach) / 8.0
}

test "an outline may not cross or touch itself" {
  outline = each("0 0; 4 4; 4 0; 0 4", "0 0; 1 1; 2 2", "0 0; 4 0; 2 0; 2 2", "0 0; 1 0; 2 0; 3 0")
  expect problem_in(outline) == "chambers.csv line 2: the outline crosses or touches itself"
}

test "walls may be in line with each other, as on both sides of a niche" {
  expect problem_in("0 0; 0.1 0.3; 0 0.4; 0.2 0.6; 0.3 0.9; 0.4 1.2; 2 0") == "no problem"
}

test "a corner that differs by less than a micrometre is a repeat" {
  room = chamber_with("0 0; 1e-200 0; 4 0; 4 4; 0 4; 0 1e-9")
  expect room.depth(vec3(1.0, 2.0, 1.5)) == 1.0
}

test "a chamber needs three corners, a height and coordinates in range" {
  outline = each("", "0 0; 1 1", "0 0; 1 1; 0 0", "0 0; 1; 2 0", "0 0 0; 1 0 0; 1 1 0")
  expect problem_in(outline).starts_with("chambers.csv line 2: outline should be")
  expect problem_in("0 0; 1 0; 1 1", "3,3").contains("ceiling should be above the floor")
  expect problem_in("0 0; 1e308 0; 1 1").contains("beyond 10,000 km")
}

// The model below works on a small grid in whole numbers, where corners and points often line up.
type GridLine = Int where 0 <= it <= 4
type GridCorners = List<(GridLine, GridLine)> where 3 <= it.size <= 6
type Spot = (Int, Int)

fn model_cross(a: Spot, b: Spot, p: Spot) -> Int {
  (b.0 - a.0) * (p.1 - a.1) - (b.1 - a.1) * (p.0 - a.0)
}

fn model_dot(a: Spot, b: Spot, p: Spot) -> Int {
  (b.0 - a.0) * (p.0 - a.0) + (b.1 - a.1) * (p.1 - a.1)
}

fn model_distance(a: Spot, b: Spot, p: Spot) -> F64 {
  if model_dot(a, b, p) <= 0 { return F64(model_dot(a, p, p)).sqrt() }
  if model_dot(b, a, p) <= 0 { return F64(model_dot(b, p, p)).sqrt() }
  F64(model_cross(a, b, p).abs()) / F64(model_dot(a, b, b)).sqrt()
}

fn model_walls(corners: [Spot]) -> List<(Spot, Spot)> {
  List.filled_by(corners.size, at => (corners[at], corners[(at + 1) % corners.size]))
}

// No corner is on a wall that isn't its own, and no two walls cross.
fn model_is_simple(corners: [Spot]) -> Bool {
  walls = model_walls(corners)
  for first, (a, b) in walls {
    for second, (c, d) in walls {
      is_own = second == first or second == (first + 1) % walls.size
      if not is_own and model_distance(a, b, c) == 0.0 { return false }
      if model_cross(a, b, c) * model_cross(a, b, d) < 0
          and model_cross(c, d, a) * model_cross(c, d, b) < 0 {
        return false
      }
    }
  }

  corners.size >= 3
}

// A point is inside if the walls go all the way around it.
fn model_plan_depth(corners: [Spot], p: Spot) -> F64 {
  var nearest = F64.infinity(), angle = 0.0
  for (a, b) in model_walls(corners) {
    nearest = min(nearest, model_distance(a, b, p))
    angle += F64(model_cross(p, a, b)).atan2(F64(model_dot(p, a, b)))
  }

  if angle.abs() > 3.0 { nearest } else { -nearest }
}

// A step of the grid is 10 cm, which a float can't hold exactly, and the grid is far from zero.
fn on_site(spot: Spot, up: F64) -> Point {
  vec3(F64(4_600_000 + spot.0) / 10.0, F64(-28_470_000 + spot.1) / 10.0, up)
}

fn check_against_model(drawn: [Spot]) {
  outline = drawn.map(spot => "{on_site(spot, 0.0).x} {on_site(spot, 0.0).y}").join("; ")
  corners = model_walls(drawn).filter(((a, b)) => a != b).map(((a, _)) => a)
  expect (problem_in(outline) == "no problem") == model_is_simple(corners)
  if not model_is_simple(corners) { return }

  room = chamber_with(outline)
  for east in -1..10 {
    for north in -1..10 {
      across = model_plan_depth(corners, (east, north)) / 10.0
      above = -vec2(min(across, 0.0), 0.25).length()
      for (up, depth) in [(1.5, across), (0.125, min(across, 0.125)), (3.25, above)] {
        point = on_site((east, north), up)
        expect (room.depth(point) - depth).abs() < 1e-8
        expect not room.is_far_from(point, max(-depth, 0.0) + 1e-8)
      }
    }
  }
}

test "outlines and depths match a plain model" (drawn: GridCorners) {
  check_against_model(drawn.map(((east, north)) => (2 * east, 2 * north)))
}

test "every outline of four corners on a small grid matches the model" {
  spots = List.filled_by(6, at => (at % 3 * 4, at / 3 * 4))
  for code in 0..6 * 6 * 6 * 6 {
    check_against_model([1, 6, 36, 216].map(place => spots[code / place % 6]))
  }
}

test "a room with niches matches the model, whichever way round it's drawn" {
  comb = [(0, 0), (8, 0), (8, 8), (6, 8), (6, 2), (4, 6), (2, 2), (2, 8), (0, 8), (0, 4)]
  check_against_model(comb)
  check_against_model(comb.reversed())
}

test "the quick test hides no chamber, whatever the margin" (units: u16, beyond: i8) {
  hall = read_chambers(samples.chamber_table)[1]
  wide = measures.to_millimetres(F64(units) / 10_000.0)
  gap = F64(units) / 10_000.0 + F64(beyond) / 100_000.0  // This is within 1.3 mm of the margin.
  for point in [
    vec3(110.0 - gap, 202.0, 11.0),
    vec3(114.0 + gap, 202.0, 11.0),
    vec3(112.0, 200.0 - gap, 11.0),
    vec3(112.0, 204.0 + gap, 11.0),
    vec3(112.0, 202.0, 10.0 - gap),
    vec3(112.0, 202.0, 13.0 + gap),
  ] {
    depth = measures.to_millimetres(hall.depth(point))
    expect depth_if_near(hall, point, wide) == if depth >= -wide { some(depth) } else { none }
  }
}

const hall_outline = "0 0; 10 0; 10 6; 0 6"

fn is_in_hall(outline: Str, heights: Str, margin: Millimetres = 50.0) -> Bool {
  is_inside(chamber_with(outline, heights), chamber_with(hall_outline, "0,4"), margin)
}

test "a chamber is inside another if it sticks out by no more than the margin" {
  expect is_in_hall("9 1; 10.05 1; 10.05 2; 9 2", each("1,2", "0,4"))
  expect is_in_hall("9 1; 10.05004 1; 10.05004 2; 9 2", "1,2")  // This rounds to the margin.
  expect not is_in_hall("9 1; 10.0501 1; 10.0501 2; 9 2", "1,2")
  expect is_in_hall("1 1; 2 1; 2 2", "-0.05,4.05")
  expect not is_in_hall("1 1; 2 1; 2 2", each("-0.0501,1", "1,4.0501"))
  expect not is_in_hall("9 1; 10.04 1; 9 2", "1,4.04")  // It's 57 mm from the ceiling's edge.
  expect is_in_hall("9 1; 10 1; 9 2", "0,4", 0.0)
  expect not is_in_hall("9 1; 10.0001 1; 9 2", "0,4", 0.0)
}

// Returns the same outline, starting at each of its corners and running each way round.
fn redrawn(outline: Str) -> List<Text> {
  corners = outline.split(';').map(corner => "{corner}")
  turns = List.filled_by(corners.size, at => corners[at..] + corners[..at])
  turns.flat_map(turned => [turned.join(";"), turned.reversed().join(";")])
}

test "every corner and the middle of every wall is looked at" {
  horseshoe = chamber_with("0 0; 10 0; 10 6; 6 6; 6 3; 4 3; 4 6; 0 6")
  for outline in redrawn("1 1; 3 1; 3 2; -0.06 2") + redrawn("4 3; 6 3; 6 6; 4 6") {
    expect not is_inside(chamber_with(outline), horseshoe, 50.0)
  }

  // This crosses the gap too, but between those points.
  expect is_inside(chamber_with("3 4; 10 4; 10 5; 3 5"), horseshoe, 50.0)
}

test "a chamber that's no deeper than the margin is inside the one that it touches" {
  expect is_in_hall("10 1; 10.04 1; 10.04 2; 10 2", "0,2")
}

test "of two chambers with the same volume, neither is inside the other" {
  outline = "460000.1 2847000.7; 460010.3 2847000.1; 460009.7 2847006.9; 460000.3 2847005.3"
  room = chamber_with(outline, "0.1,2.8")
  heights = each("0.1,2.8", "0.11,2.81", "0.13,2.83", "0.07,2.77")
  for again in redrawn(outline) {
    twin = chamber_with(again, heights)
    expect not is_inside(twin, room, 50.0) and not is_inside(room, twin, 50.0)
  }

  expect not is_in_hall(
    each("0 0; 3.3 0; 10 0; 10 6; 0 6", "0.01 0; 10.01 0; 10.01 6; 0.01 6"),
    "0,4",
  )
}

test "a micrometre makes a chamber smaller, even the largest" {
  expect is_in_hall(hall_outline, "0,3.999999")
  world = chamber_with("-1e7 -1e7; 1e7 -1e7; 1e7 1e7; -1e7 1e7", "-1e7,1e7")
  less = chamber_with("-1e7 -1e7; 1e7 -1e7; 1e7 1e7; -1e7 9999999.999999", "-1e7,1e7")
  expect is_inside(less, world, 50.0) and not is_inside(world, less, 50.0)
}

test "a volume is the floor's area times the height, whichever way round it's drawn" {
  for outline in redrawn("0 0; 8 0; 8 4; 4 4; 4 8; 0 8") {
    expect chamber_with(outline, "-1,2").volume.to_i128()
      == 2 * 48 * 3 * i128(1_000_000_000_000_000_000)
  }
}
