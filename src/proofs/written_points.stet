// Carries the proofs about a placement back to points as their scan writes them, in any convention.
part of placements

// Two points of a scan are as far apart in the site as they were in the scan, to within 0.2 mm.
pub proof fn written_distances_are_kept(
  placement: Placement,
  scan: Convention,
  a: Point,
  b: Point,
) {
  require is_in_range(scan.to_standard(a)), is_in_range(scan.to_standard(b))

  spec in_site = placement.locate(scan.to_standard(a)) - placement.locate(scan.to_standard(b))
  spec in_scan = a * conventions.metres_in(scan.unit) - b * conventions.metres_in(scan.unit)
  claim (in_site.length() - in_scan.length()).abs() <= 0.0002

  distances_are_kept(placement, scan.to_standard(a), scan.to_standard(b))
  conversion_keeps_distance(scan, a, b)
  last_error_fits(
    in_site.length(),
    (scan.to_standard(a) - scan.to_standard(b)).length(),
    in_scan.length(),
  )
}

// The archive's formula, origin + R (metres_per_unit × p), is within the rounding of where the
// point p is put. So the sign of R's determinant shows that no scene is mirrored.
pub proof fn matrix_gives_the_position(placement: Placement, scan: Convention, point: Point) {
  require is_in_range(scan.to_standard(point))

  spec metres = point * conventions.metres_in(scan.unit)
  spec by_formula = placement.matrix_for(scan.axes).apply(metres) + placement.origin
  claim is_within(placement.locate(scan.to_standard(point)) - by_formula, 5.1e-5)

  scaling_may_come_first(scan, point)
  conventions.matrix_only_reorders(scan.axes, metres)
  product_applies_both(
    placement.rotation,
    scan.axes.matrix(),
    placement.origin,
    metres,
    scan.to_standard(point),
    placement.locate(scan.to_standard(point)),
  )
}

proof fn determinants_multiply(a: Mat3<F64>, b: Mat3<F64>) {
  require is_rotation(a), is_within(b.x, 1.0), is_within(b.y, 1.0), is_within(b.z, 1.0)
  claim if b.determinant() == 1.0 { a.times(b).determinant() > 0.99 }
  claim if b.determinant() == -1.0 { a.times(b).determinant() < -0.99 }

  prove (a.times(b).determinant() - a.determinant() * b.determinant()).abs() <= 1e-9
}

proof fn product_applies_both(
  a: Mat3<F64>,
  b: Mat3<F64>,
  origin: Point,
  point: Point,
  halfway: Point,
  located: Point,
) {
  require is_rotation(a), is_within(b.x, 1.0), is_within(b.y, 1.0), is_within(b.z, 1.0)
  require is_in_range(origin), is_in_range(point), is_in_range(halfway), halfway == b.apply(point)
  require is_within(located, 4.1e7), is_within(located - (a.apply(halfway) + origin), 5.01e-5)
  claim is_within(located - (a.times(b).apply(point) + origin), 5.1e-5)
}

proof fn last_error_fits(a: F64, b: F64, c: F64) {
  require 0.0 <= a <= 2e8, 0.0 <= b <= 2e8, 0.0 <= c <= 2e8
  require (a - b).abs() <= 1.975e-4, (b - c).abs() <= 2.1e-6
  claim (a - c).abs() <= 0.0002
}

proof fn conversion_keeps_distance(scan: Convention, a: Point, b: Point) {
  require is_in_range(scan.to_standard(a)), is_in_range(scan.to_standard(b))

  spec in_scan = a * conventions.metres_in(scan.unit) - b * conventions.metres_in(scan.unit)
  spec converted = scan.to_standard(a) - scan.to_standard(b)
  claim is_within(in_scan, 2.001e7), (converted.length() - in_scan.length()).abs() <= 2.1e-6

  scaling_may_come_first(scan, a)
  scaling_may_come_first(scan, b)
  unit = conventions.metres_in(scan.unit)
  offset_is_reordered(scan.axes, a * unit, b * unit, scan.to_standard(a), scan.to_standard(b))
  reordering_keeps_length(scan.axes, in_scan, converted)
}

proof fn scaling_may_come_first(scan: Convention, point: Point) {
  require is_in_range(scan.to_standard(point))

  spec unit = conventions.metres_in(scan.unit)
  claim scan.to_standard(point) == scan.axes.reordered(point * unit), is_in_range(point * unit)

  prove conventions.is_finite(point)
  product_flips(point.x, unit)
  product_flips(point.y, unit)
  product_flips(point.z, unit)
}

proof fn product_flips(a: F64, unit: F64) {
  require a.is_finite(), 0.001 <= unit <= 1.0
  claim (-a) * unit == -(a * unit)
}

proof fn offset_is_reordered(axes: Axes, a: Point, b: Point, new_a: Point, new_b: Point) {
  require is_in_range(a), is_in_range(b), new_a == axes.reordered(a), new_b == axes.reordered(b)
  claim is_within(new_a - new_b - axes.reordered(a - b), 1e-8)

  difference_flips(a.x, b.x)
  difference_flips(a.y, b.y)
  difference_flips(a.z, b.z)
}

proof fn difference_flips(a: F64, b: F64) {
  require a.abs() <= 1e7, b.abs() <= 1e7
  claim ((-a) - (-b) - (-(a - b))).abs() <= 1e-8, ((a - b) - (a - b)).abs() <= 1e-8
}

proof fn reordering_keeps_length(axes: Axes, a: Point, b: Point) {
  require is_within(a, 2.001e7), is_within(b, 2.001e7), is_within(b - axes.reordered(a), 1e-8)
  claim (b.length() - a.length()).abs() <= 2.1e-6

  exact = axes.reordered(a)
  squares_add_in_any_order(a.x * a.x, a.y * a.y, a.z * a.z)
  prove (-a.x) * (-a.x) == a.x * a.x
    and (-a.y) * (-a.y) == a.y * a.y
    and (-a.z) * (-a.z) == a.z * a.z
  prove is_about(exact.length_squared(), a.length_squared())
  nearly_equal_squares(exact.length_squared(), a.length_squared())
  tiny_nudge_adds_little(b, exact)
  tiny_errors_add_up(b.length(), exact.length(), a.length())
}

proof fn tiny_errors_add_up(a: F64, b: F64, c: F64) {
  require 0.0 <= a <= 2e8, 0.0 <= b <= 2e8, 0.0 <= c <= 2e8
  require (a - b).abs() <= 1e-6, (b - c).abs() <= 1e-6
  claim (a - c).abs() <= 2.1e-6
}

spec fn is_about(square: F64, other: F64) -> Bool {
  (square - other).abs() <= 5e-7 * other.sqrt() + 1e-15
}

proof fn squares_add_in_any_order(a: F64, b: F64, c: F64) {
  require 0.0 <= a <= 4.1e14, 0.0 <= b <= 4.1e14, 0.0 <= c <= 4.1e14

  spec sum = a + b + c
  claim is_about(sum, sum), is_about(a + c + b, sum), is_about(b + a + c, sum)
  claim is_about(b + c + a, sum), is_about(c + a + b, sum), is_about(c + b + a, sum)
}

proof fn tiny_nudge_adds_little(a: Point, b: Point) {
  require is_within(a, 2.001e7), is_within(b, 2.001e7), is_within(a - b, 1e-8)
  claim (a.length() - b.length()).abs() <= 1e-6

  prove (a.length_squared() - b.length_squared()).abs() <= 2.5e-7 * taxicab(b) + 5e-16

  taxicab_is_short(b)
  nearly_equal_squares(a.length_squared(), b.length_squared())
}

proof fn nearly_equal_squares(a: F64, b: F64) {
  require 0.0 <= a <= 2e15, 0.0 <= b <= 2e15, (a - b).abs() <= 5e-7 * b.sqrt() + 1e-15
  claim (a.sqrt() - b.sqrt()).abs() <= 1e-6
}
