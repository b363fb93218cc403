fn converted(unit: Str, axes: Str, point: Point) -> Point? {
  Convention { unit: try Unit.read(unit), axes: try Axes.read(axes) }.to_standard(point)
}

test "a point that is 1 right, 2 forward and 3 up is the same in each convention" {
  place = vec3(1.0, 2.0, 3.0)
  expect converted("m", "RFU", vec3(1.0, 2.0, 3.0)) == place
  expect converted("cm", "RUF", vec3(100.0, 300.0, 200.0)) == place
  expect converted("MM", "rub", vec3(1000.0, 3000.0, -2000.0)) == place
  expect converted("m", "FLD", vec3(2.0, -1.0, -3.0)) == place
}

test "feet and inches are the international ones" {
  expect converted("ft", "RFU", vec3(10_000.0, 0.0, 0.0)) == vec3(3048.0, 0.0, 0.0)
  expect converted("in", "RFU", vec3(10_000.0, 0.0, 0.0)) == vec3(254.0, 0.0, 0.0)
  expect Unit.read("cubit") is none
}

test "axes need three letters, on three different lines" {
  expect Axes.read(each("", "RF", "RFUD", "RLU", "RFF", "UFD", "XYZ", "RF\u{dc}")) is none
}

test "there are 24 right-handed sets of axes and 24 left-handed ones" {
  var determinants = List<F64>()
  for x in Direction.all {
    for y in Direction.all {
      for z in Direction.all {
        axes = Axes.read("{x.letter}{y.letter}{z.letter}") else continue
        determinants.push(axes.matrix().determinant())
      }
    }
  }

  expect determinants.size == 48
  expect determinants.count(d => d == 1.0) == 24 and determinants.count(d => d == -1.0) == 24
}
