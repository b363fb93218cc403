const right: Point = vec3(1.0, 0.0, 0.0)
const forward: Point = vec3(0.0, 1.0, 0.0)
const up: Point = vec3(0.0, 0.0, 1.0)

fn is_close(a: Point, b: Point) -> Bool { (a - b).length() < 1e-12 }

test "each angle turns the way that the README says" {
  expect is_close(rotation_from_angles(90.0, 0.0, 0.0).rotate(forward), right)
  expect is_close(rotation_from_angles(0.0, 90.0, 0.0).rotate(forward), up)
  expect is_close(rotation_from_angles(0.0, 0.0, 90.0).rotate(right), -up)
}

test "pitch and roll are about the scan's own axes, after its heading" {
  rotation = rotation_from_angles(90.0, 30.0, 90.0)
  expect is_close(rotation.rotate(forward), vec3(0.75.sqrt(), 0.0, 0.5))
  expect is_close(rotation.rotate(up), -forward)
}

test "a step forward from a frame that faces east goes east" {
  outer = Pose { turn: rotation_from_angles(90.0, 0.0, 0.0), at: up }
  pose = compose(outer, Pose { turn: rotation_from_angles(90.0, 0.0, 0.0), at: forward })
  expect is_close(pose.at, up + right) and is_close(pose.turn.rotate(forward), -forward)
}

test "a long chain doesn't start to stretch" {
  step = Pose { turn: rotation_from_angles(33.3, 7.1, -2.9), at: forward }
  var pose = step
  for _ in 0..100_000 { pose = compose(pose, step) }
  expect (pose.turn.rotate(right).length() - 1.0).abs() < 1e-14
}

fn pose_from(angles: [i16; 3], metres: [i8; 3]) -> Pose {
  Pose {
    turn: rotation_from_angles(F64(angles[0]), F64(angles[1]), F64(angles[2])),
    at: vec3(F64(metres[0]), F64(metres[1]), F64(metres[2])),
  }
}

test "composing applies both poses, and a link followed backward undoes itself" (
  angles: [[i16; 3]; 2],
  metres: [[i8; 3]; 2],
) {
  (outer, inner) = (pose_from(angles[0], metres[0]), pose_from(angles[1], metres[1]))
  there = compose(outer, inner)
  back = compose(there, inner.inverse())
  for point in [right, forward, up] {
    in_two_steps = outer.transform_point(inner.transform_point(point))
    expect is_close(there.transform_point(point), in_two_steps)
    expect is_close(back.transform_point(point), outer.transform_point(point))
  }
}
