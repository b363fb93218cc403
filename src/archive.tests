type Tenths = Int where -410_000_000_000 <= it <= 410_000_000_000  // of a millimetre

// The claims on rows stop at `fixed`, so this is what ties a cell's digits to its position.
test "a rounded position is written exactly" (tenths: Tenths) {
  sign = if tenths < 0 { "-" } else { "" }
  expect fixed(F64(tenths) / 10_000.0, 4)
    == "{sign}{tenths.abs() / 10_000}.{(tenths.abs() % 10_000).zero_pad(4)}"
}

test "a number that rounds to zero has no sign" {
  expect fixed(each(-0.0, -0.00004, 1e-320), 4) == "0.0000"
}

test "each unit is written as its length in metres" {
  expect Unit.all.map(unit_cell) == ["1", "0.01", "0.001", "0.3048", "0.0254"]
}
