// The rounded distances and angles in which gaps, depths and their limits are compared.
import ./poses { Pose }

pub type Millimetres = Decimal(1)
pub type Degrees = Decimal(3)

// How far apart two poses are, such as where a link and a chain put the same scan.
pub data Gap { shift: Millimetres, turn: Degrees }

pub fn gap_between(a: Pose, b: Pose) -> Gap {
  radians = a.turn.inverse().times(b.turn).to_rotation_vector().length()
  Gap {
    shift: to_millimetres((a.at - b.at).length()),
    turn: Degrees.from_float(radians.to_degrees(), :half_even) else panic("it's at most 180"),
  }
}

pub fn to_millimetres(metres: F64) -> Millimetres {
  Millimetres.from_float(metres * 1000.0, :half_even) else panic("coordinates are in range")
}
