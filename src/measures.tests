import vectors { vec3 }
import extra/space { Quat }

type Turn = Int where 0 <= it <= 180_000  // in thousandths of a degree

test "a gap is the distance and the angle between two poses, however they face" (
  angles: [i16; 3],
  axis: [i8; 3],
  turn: Turn,
  shift: u32,  // in tenths of a millimetre
) {
  direction = vec3(F64(axis[0]), F64(axis[1]), F64(axis[2])).normalize() else vec3(0.0, 0.0, 1.0)
  by_turn = Quat.from_axis_angle(direction, (F64(turn) / 1000.0).to_radians())
    else panic("the direction has a length")
  facing = poses.rotation_from_angles(F64(angles[0]), F64(angles[1]), F64(angles[2]))
  start = Pose { turn: facing, at: vec3(460_000.0, 2_847_000.0, 170.0) }
  end = Pose { turn: facing.times(by_turn), at: start.at + direction * (F64(shift) / 10_000.0) }
  for gap in [gap_between(start, end), gap_between(end, start)] {
    expect gap.shift.units == shift and gap.turn.units == turn
  }
}
