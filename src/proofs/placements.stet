// Shows that a placement keeps distances, with every rounding of the floats counted.
part of placements

// Two points of a scan are as far apart in the site as they were in the standard convention. What's
// left of the 0.2 mm is for converting them to that.
pub proof fn distances_are_kept(placement: Placement, a: Point, b: Point) {
  require is_in_range(a), is_in_range(b)

  claim ((placement.locate(a) - placement.locate(b)).length() - (a - b).length()).abs() <= 1.975e-4

  located = placement.locate(a) - placement.locate(b)
  turned = placement.rotation.apply(a - b)
  offset_is_turned(placement, a, b)
  rotation_keeps_length(placement.rotation, a - b)
  nudge_adds_little(located, turned)
  nudge_adds_little(turned, located)
  errors_add_up(located, turned, a - b)
}

proof fn errors_add_up(located: Point, turned: Point, offset: Point) {
  require is_within(located, 1e8), is_within(turned, 1e8), is_within(offset, 1e8)
  require located.length() - turned.length() <= 1.79e-4,
    turned.length() - located.length() <= 1.79e-4
  require (turned.length() - offset.length()).abs() <= 1.8e-5

  claim (located.length() - offset.length()).abs() <= 1.975e-4
}

proof fn offset_is_turned(placement: Placement, a: Point, b: Point) {
  require is_in_range(a), is_in_range(b)

  claim is_near(placement.locate(a) - placement.locate(b), placement.rotation.apply(a - b))
  claim is_near(placement.rotation.apply(a - b), placement.locate(a) - placement.locate(b))

  (matrix, origin) = (placement.rotation, placement.origin)
  offset_is_linear(matrix, origin, a, b)
  rounding_stays_near(
    placement.locate(a),
    placement.locate(b),
    matrix.apply(a) + origin,
    matrix.apply(b) + origin,
    matrix.apply(a - b),
  )
}

proof fn offset_is_linear(matrix: Mat3<F64>, origin: Point, a: Point, b: Point) {
  require is_rotation(matrix), is_in_range(origin), is_in_range(a), is_in_range(b)

  claim is_within(matrix.apply(a) + origin, 4.1e7), is_within(matrix.apply(b) + origin, 4.1e7)
  claim is_within(matrix.apply(a - b), 1e8)
  claim is_within(
    (matrix.apply(a) + origin) - (matrix.apply(b) + origin) - matrix.apply(a - b),
    2e-7,
  )
}

proof fn rounding_stays_near(a: Point, b: Point, exact_a: Point, exact_b: Point, offset: Point) {
  require is_within(a, 4.1e7), is_within(b, 4.1e7), is_within(offset, 1e8)
  require is_within(exact_a, 4.1e7), is_within(exact_b, 4.1e7)
  require is_within(a - exact_a, 5.01e-5), is_within(b - exact_b, 5.01e-5)
  require is_within(exact_a - exact_b - offset, 2e-7)

  claim is_near(a - b, offset), is_near(offset, a - b)
}

fn is_near(a: Point, b: Point) -> Bool {
  is_within(a, 1e8) and is_within(b, 1e8) and is_within(a - b, 1.005e-4)
}

fn taxicab(v: Point) -> F64 { v.x.abs() + v.y.abs() + v.z.abs() }

proof fn taxicab_is_short(v: Point) {
  require is_within(v, 1e8)
  claim taxicab(v) <= 1.733 * v.length() + 1e-20
}

proof fn rotation_keeps_length(matrix: Mat3<F64>, v: Point) {
  require is_rotation(matrix), is_within(v, 2.001e7)

  claim (matrix.apply(v).length() - v.length()).abs() <= 1.8e-5

  prove (matrix.apply(v).length_squared() - v.length_squared()).abs() <= 1e-5 * taxicab(v) + 1e-20

  taxicab_is_short(v)
  close_squares(matrix.apply(v).length_squared(), v.length_squared())
}

proof fn close_squares(a: F64, b: F64) {
  require 0.0 <= a <= 2e16, 0.0 <= b <= 2e16, (a - b).abs() <= 1.75e-5 * b.sqrt() + 2e-20
  claim (a.sqrt() - b.sqrt()).abs() <= 1.8e-5
}

proof fn nudge_adds_little(a: Point, b: Point) {
  require is_near(a, b)

  claim a.length() - b.length() <= 1.79e-4

  prove a.length_squared() <= b.length_squared() + 2.04e-4 * taxicab(b) + 3.1e-8

  taxicab_is_short(b)
  prove a.length() * a.length() <= (b.length() + 1.785e-4) * (b.length() + 1.785e-4)
  smaller_square(a.length(), b.length() + 1.785e-4)
}

proof fn smaller_square(a: F64, b: F64) {
  require 0.0 <= a <= 2e8, 1e-4 <= b <= 2e8, a * a <= b * b
  claim a <= b + 3e-7
}
