import vectors { vec3 }

type Coordinate = Int where -10_000_000_000 <= it <= 10_000_000_000  // in millimetres

fn point_at(millimetres: [Coordinate; 3]) -> Point {
  vec3(F64(millimetres[0]), F64(millimetres[1]), F64(millimetres[2])) / 1000.0
}

fn placed(angles: [i16; 3], origin: Point) -> Placement {
  turn = poses.rotation_from_angles(F64(angles[0]), F64(angles[1]), F64(angles[2]))
  Placement.of(Pose { turn, at: origin }) else panic("the origin is in range")
}

test "a point is turned, moved and rounded to a tenth of a millimetre" {
  placement = placed([90, 0, 0], vec3(100.0, 200.0, 10.0))
  expect placement.locate(vec3(1.00004, 2.00006, 3.0)) == vec3(102.0001, 199.0, 13.0)
}

test "distances are kept, even at the edge of the range" (
  angles: [i16; 3],
  origin: [Coordinate; 3],
  a: [Coordinate; 3],
  b: [Coordinate; 3],
) {
  placement = placed(angles, point_at(origin))
  distance = (placement.locate(point_at(a)) - placement.locate(point_at(b))).length()
  expect (distance - (point_at(a) - point_at(b)).length()).abs() <= 0.0002
}

test "a mirror or a stretch isn't a rotation" {
  expect is_rotation(Mat3.identity())
  expect not is_rotation(Mat3.from_scale(vec3(1.0, 1.0, each(-1.0, 1.000001, 0.0))))
}

test "a pose beyond the range has no placement" {
  expect Placement.of(Pose { ..Pose.identity(), at: vec3(0.0, 10_000_000.1, 0.0) }) is none
}
