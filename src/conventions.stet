// The units and axes in which a scan gives its coordinates. The rest of the program works in the
// standard convention, which is metres, with x to the right, y forward and z up.
part proofs/conventions

import vectors { Vec3, vec3 }
import extra/space { Mat3 }

pub type Point = Vec3<F64>

pub table Unit | symbol: Str | metres: F64 {
  metre        | "m"         | 1.0
  centimetre   | "cm"        | 0.01
  millimetre   | "mm"        | 0.001
  foot         | "ft"        | 0.3048
  inch         | "in"        | 0.0254
}

pub fn Unit.read(text: Str) -> Unit? {
  Unit.all.first_where(unit => text.equals_no_case_ascii(unit.symbol))
}

// Where an axis points. `line` is the standard axis that it lies along.
pub table Direction | letter: Char | line: Int | sign: F64 {
  right             | 'R'          | 0         | 1.0
  left              | 'L'          | 0         | -1.0
  forward           | 'F'          | 1         | 1.0
  back              | 'B'          | 1         | -1.0
  up                | 'U'          | 2         | 1.0
  down              | 'D'          | 2         | -1.0
}

fn Direction.vector(self) -> Point {
  match @line {
    0 => vec3(@sign, 0.0, 0.0)
    1 => vec3(0.0, @sign, 0.0)
    else => vec3(0.0, 0.0, @sign)
  }
}

pub data Axes { x: Direction, y: Direction, z: Direction } where are_perpendicular(x, y, z)

fn are_perpendicular(x: Direction, y: Direction, z: Direction) -> Bool {
  x.line != y.line and y.line != z.line and x.line != z.line
}

// Reads three letters, such as RUF for x to the right, y up and z forward.
pub fn Axes.read(text: Str) -> Axes? {
  letters = text.upper_ascii().char_list()
  directions = letters.map(letter => Direction.all.first_where(each => each.letter == letter))
  [some(x), some(y), some(z)] = directions else return none
  if are_perpendicular(x, y, z) { Axes { x, y, z } } else { none }
}

// Returns the matrix that takes coordinates along these axes to standard ones. For left-handed axes
// its determinant is -1, which is what keeps their scene from being mirrored.
pub fn Axes.matrix(self) -> Mat3<F64> {
  claim result.determinant() == if @is_right_handed() { 1.0 } else { -1.0 }

  Mat3 { x: @x.vector(), y: @y.vector(), z: @z.vector() }
}

// RFU is right-handed, and reversing an axis or swapping two changes the hand.
pub spec fn Axes.is_right_handed(self) -> Bool {
  reversals = Int(@x is :left | :back | :down)
    + Int(@y is :left | :back | :down)
    + Int(@z is :left | :back | :down)
  swaps = match (@x, @y) {
    (:right | :left, :forward | :back) => 0
    (:forward | :back, :up | :down) | (:up | :down, :right | :left) => 2
    else => 1
  }

  (reversals + swaps) % 2 == 0
}

pub data Convention { unit: Unit, axes: Axes }

pub const standard = Convention { unit: :metre, axes: Axes { x: :right, y: :forward, z: :up } }

pub fn Convention.to_standard(self, point: Point) -> Point {
  // What was to the scan's right, in front of it or above it still is, and by the same distance.
  claim if is_finite(point) { result == @axes.reordered(point) * metres_in(@unit) }

  proof matrix_only_reorders(@axes, point)
  @axes.matrix().apply(point) * @unit.metres
}

pub spec fn is_finite(point: Point) -> Bool {
  point.x.is_finite() and point.y.is_finite() and point.z.is_finite()
}

// How far right, forward and up a point is, if it's written along these axes.
pub spec fn Axes.reordered(self, point: Point) -> Point {
  vec3(@toward(point, :right, :left), @toward(point, :forward, :back), @toward(point, :up, :down))
}

spec fn Axes.toward(self, point: Point, direction: Direction, opposite: Direction) -> F64 {
  if @x == direction { return point.x }
  if @y == direction { return point.y }
  if @z == direction { return point.z }
  if @x == opposite { -point.x } else if @y == opposite { -point.y } else { -point.z }
}

// This repeats Unit's column, so that a slip in either is caught.
pub spec fn metres_in(unit: Unit) -> F64 {
  match unit {
    :metre => 1.0
    :centimetre => 0.01
    :millimetre => 0.001
    :foot => 0.3048
    :inch => 0.0254
  }
}
