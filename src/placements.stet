// The last step from a scan to the site, and the rounding of site positions.
part proofs/placements, proofs/written_points

import extra/space { Mat3 }
import ./conventions { Axes, Convention, Point }
import ./poses { Pose }

// No coordinate may be larger than this, in metres. That is enough for a UTM grid, and small enough
// for the error of the arithmetic to stay well below the stated rounding.
pub const max_coordinate = 1e7

pub fn is_in_range(point: Point) -> Bool { is_within(point, max_coordinate) }

fn is_within(point: Point, limit: F64) -> Bool {
  point.x.abs() <= limit and point.y.abs() <= limit and point.z.abs() <= limit
}

// Where a scan stands in the site.
pub type Placement { pub readonly rotation: Mat3<F64>, pub readonly origin: Point }
  where is_rotation(rotation), is_in_range(origin)

// Whether the matrix neither stretches, shears nor mirrors.
fn is_rotation(matrix: Mat3<F64>) -> Bool {
  is_unit(matrix.x)
    and is_unit(matrix.y)
    and is_unit(matrix.z)
    and are_perpendicular(matrix.x, matrix.y)
    and are_perpendicular(matrix.y, matrix.z)
    and are_perpendicular(matrix.x, matrix.z)
    and matrix.determinant() > 0.999
}

fn is_unit(axis: Point) -> Bool {
  is_within(axis, 1.001) and (axis.dot(axis) - 1.0).abs() <= 1e-13
}

fn are_perpendicular(a: Point, b: Point) -> Bool { a.dot(b).abs() <= 1e-13 }

// Returns none if the pose is too far from the site's origin.
pub fn Placement.of(pose: Pose) -> Placement? {
  claim (result is not none) == is_in_range(pose.at)
  claim if result is some(placement) {
    identical(placement.origin, pose.at)
      and identical(placement.rotation, Mat3.from_quat(poses.normalized(pose.turn)))
  }

  if not is_in_range(pose.at) { return none }
  Placement { rotation: Mat3.from_quat(poses.normalized(pose.turn)), origin: pose.at }
}

// Returns the site position of a point of the scan, which is given in the standard convention.
pub fn Placement.locate(self, point: Point) -> Point {
  // The point is only turned, moved and rounded, so nothing is mirrored.
  claim if is_in_range(point) {
    is_within(result - (@rotation.apply(point) + @origin), 5.01e-5) and is_within(result, 4.1e7)
  }

  exact = @rotation.apply(point) + @origin
  prove if is_in_range(point) { is_within(exact, 4.01e7) }
  Point { x: rounded(exact.x), y: rounded(exact.y), z: rounded(exact.z) }
}

// Returns the matrix that takes directions along a scan's own axes to the site's.
pub fn Placement.matrix_for(self, axes: Axes) -> Mat3<F64> {
  // The site is right-handed, so the matrix has to flip left-handed axes, and no others.
  claim if axes.is_right_handed() {
    result.determinant() > 0.99
  } else {
    result.determinant() < -0.99
  }

  proof determinants_multiply(@rotation, axes.matrix())
  @rotation.times(axes.matrix())
}

// Rounds to a tenth of a millimetre.
fn rounded(metres: F64) -> F64 {
  claim if metres.abs() <= 4.01e7 { (result - metres).abs() <= 5.005e-5 }

  (metres * 10_000.0).round() / 10_000.0
}
