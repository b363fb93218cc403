import vectors { vec3 }

fn chamber_with(outline: Str, heights: Str = "0,3") -> Chamber {
  read_chambers("chamber,floor,ceiling,outline\nA,{heights},{outline}\n")[0]
}

fn problem_in(outline: Str, heights: Str = "0,3") -> Text {
  _ = chamber_with(outline, heights) catch e { return e.message }
  "no problem"
}

test "depth is to the nearest wall, floor or ceiling of an L-shaped room" {
  room = chamber_with(each("0 0; 8 0; 8 4; 4 4; 4 8; 0 8", "0 8; 4 8; 4 4; 8 4; 8 0; 0 0; 0 8"))
  expect room.depth(vec3(1.0, 4.0, 1.5)) == 1.0
  expect room.depth(vec3(2.0, 2.0, 0.25)) == 0.25 and room.depth(vec3(2.0, 2.0, 2.5)) == 0.5
  expect room.depth(vec3(3.625, 3.5, 1.5)) == 0.625  // The inner corner is nearest.
  expect room.depth(vec3(8.0, 2.0, 1.5)) == 0.0
  expect room.depth(vec3(5.0, 6.0, 1.5)) == -1.0  // This is in the room's box, but not in the room.
  expect room.depth(vec3(-2.0, 4.0, 1.5)) == -2.0  // This is in line with a wall.
  expect room.depth(vec3(-3.0, 2.0, 7.0)) == -5.0
}

test "the quick test never hides a chamber that's within reach" (place: [i8; 3], reach: u8) {
  room = chamber_with("0 0; 8 1; 3 7")
  point = vec3(F64(place[0]), F64(place[1]), F64(place[2])) / 8.0
  expect not room.is_far_from(point, F64(reach) / 8.0) or room.depth(point) < -F64(reach) / 8.0
}

test "an outline may not cross or touch itself" {
  outline = each("0 0; 4 4; 4 0; 0 4", "0 0; 1 1; 2 2", "0 0; 4 0; 2 0; 2 2", "0 0; 1 0; 2 0; 3 0")
  expect problem_in(outline) == "chambers.csv line 2: the outline crosses or touches itself"
}

test "walls may be in line with each other, as on both sides of a niche" {
  expect problem_in("0 0; 0.1 0.3; 0 0.4; 0.2 0.6; 0.3 0.9; 0.4 1.2; 2 0") == "no problem"
}

test "a corner that differs by less than a micrometre is a repeat" {
  room = chamber_with("0 0; 1e-200 0; 4 0; 4 4; 0 4; 0 1e-9")
  expect room.depth(vec3(1.0, 2.0, 1.5)) == 1.0
}

test "a chamber needs three corners, a height and coordinates in range" {
  outline = each("", "0 0; 1 1", "0 0; 1 1; 0 0", "0 0; 1; 2 0", "0 0 0; 1 0 0; 1 1 0")
  expect problem_in(outline).starts_with("chambers.csv line 2: outline should be")
  expect problem_in("0 0; 1 0; 1 1", "3,3").contains("ceiling should be above the floor")
  expect problem_in("0 0; 1e308 0; 1 1").contains("beyond 10,000 km")
}
