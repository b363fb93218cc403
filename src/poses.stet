// Where one frame stands in another, with both in the standard convention. A pose turns by a
// quaternion, which has no way to express a mirror or a stretch.
import vectors { vec3 }
import extra/space { Mat3, Quat }
import ./conventions { Point }

pub type Rotation = Quat<F64>
pub type Pose = space.Pose<F64>

// The angles are in degrees. The heading turns clockwise as seen from above, the pitch then lifts
// the front, and the roll then lowers the right side.
pub fn rotation_from_angles(heading: F64, pitch: F64, roll: F64) -> Rotation {
  about(vec3(0.0, 0.0, -1.0), heading)
    .times(about(vec3(1.0, 0.0, 0.0), pitch))
    .times(about(vec3(0.0, 1.0, 0.0), roll))
}

fn about(axis: Point, degrees: F64) -> Rotation {
  Quat.from_axis_angle(axis, degrees.to_radians()) else panic("the axis has a length")
}

// Returns the pose of a frame that stands at `inner` in one that stands at `outer`.
pub fn compose(outer: Pose, inner: Pose) -> Pose {
  claim identical(result.at, outer.transform_point(inner.at))
  claim outer.turn.times(inner.turn).normalize() is some(turn) and identical(result.turn, turn)

  pose = outer.times(inner)

  // Without this, rounding would build up along a chain and start to stretch the scans.
  Pose { turn: normalized(pose.turn), at: pose.at }
}

pub fn normalized(rotation: Rotation) -> Rotation {
  rotation.normalize() else panic("a rotation's length is close to 1")
}
