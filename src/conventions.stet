// The units and axes in which a scan gives its coordinates. The rest of the program works in the
// standard convention, which is metres, with x to the right, y forward and z up.
import vectors { Vec3, vec3 }
import extra/space { Mat3 }

pub type Point = Vec3<F64>

pub table Unit | symbol: Str | metres: F64 {
  metre        | "m"         | 1.0
  centimetre   | "cm"        | 0.01
  millimetre   | "mm"        | 0.001
  foot         | "ft"        | 0.3048
  inch         | "in"        | 0.0254
}

pub fn Unit.read(text: Str) -> Unit? {
  Unit.all.first_where(unit => text.equals_no_case_ascii(unit.symbol))
}

// Where an axis points. `line` is the standard axis that it lies along.
pub table Direction | letter: Char | line: Int | sign: F64 {
  right             | 'R'          | 0         | 1.0
  left              | 'L'          | 0         | -1.0
  forward           | 'F'          | 1         | 1.0
  back              | 'B'          | 1         | -1.0
  up                | 'U'          | 2         | 1.0
  down              | 'D'          | 2         | -1.0
}

fn Direction.vector(self) -> Point {
  match @line {
    0 => vec3(@sign, 0.0, 0.0)
    1 => vec3(0.0, @sign, 0.0)
    else => vec3(0.0, 0.0, @sign)
  }
}

pub data Axes { x: Direction, y: Direction, z: Direction } where are_perpendicular(x, y, z)

fn are_perpendicular(x: Direction, y: Direction, z: Direction) -> Bool {
  x.line != y.line and y.line != z.line and x.line != z.line
}

// Reads three letters, such as RUF for x to the right, y up and z forward.
pub fn Axes.read(text: Str) -> Axes? {
  letters = text.upper_ascii().char_list()
  directions = letters.map(letter => Direction.all.first_where(each => each.letter == letter))
  [some(x), some(y), some(z)] = directions else return none
  if are_perpendicular(x, y, z) { Axes { x, y, z } } else { none }
}

// Returns the matrix that takes coordinates along these axes to standard ones. For left-handed axes
// its determinant is -1, which is what keeps their scene from being mirrored.
pub fn Axes.matrix(self) -> Mat3<F64> { Mat3 { x: @x.vector(), y: @y.vector(), z: @z.vector() } }

pub data Convention { unit: Unit, axes: Axes }

pub const standard = Convention { unit: :metre, axes: Axes { x: :right, y: :forward, z: :up } }

pub fn Convention.to_standard(self, point: Point) -> Point {
  @axes.matrix().apply(point) * @unit.metres
}
