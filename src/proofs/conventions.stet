// Shows that a change of axes only reorders coordinates and flips their signs, with no rounding.
part of conventions

pub proof fn matrix_only_reorders(axes: Axes, point: Point) {
  claim if is_finite(point) { axes.matrix().apply(point) == axes.reordered(point) }

  if is_finite(point) {
    rows = axes.matrix().transpose()
    row_picks_one(rows.x, point)
    row_picks_one(rows.y, point)
    row_picks_one(rows.z, point)
  }
}

proof fn row_picks_one(row: Point, point: Point) {
  require is_finite(point)

  spec sum = row.x * point.x + row.y * point.y + row.z * point.z
  claim if row == vec3(1.0, 0.0, 0.0) { sum == point.x }
  claim if row == vec3(0.0, 1.0, 0.0) { sum == point.y }
  claim if row == vec3(0.0, 0.0, 1.0) { sum == point.z }
  claim if row == vec3(-1.0, 0.0, 0.0) { sum == -point.x }
  claim if row == vec3(0.0, -1.0, 0.0) { sum == -point.y }
  claim if row == vec3(0.0, 0.0, -1.0) { sum == -point.z }
}
