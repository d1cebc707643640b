import ./samples { curve_of, points_of }

fn Reading.pressure_and_slope(self) -> (F64, F64) { (@boost / 1000.0 - @fall, @slope) }

test "a curve is straight between its points, and level beyond them" {
  curve = curve_of([(10, 3000), (60, 2500), (110, 500)])
  expect curve.at(-5.0).pressure_and_slope() == (3000.0, 0.0)
  expect curve.at(10.0).pressure_and_slope() == (3000.0, 10.0)
  expect curve.at(35.0).pressure_and_slope() == (2750.0, 10.0)
  expect curve.at(85.0).pressure_and_slope() == (1500.0, 40.0)
  expect curve.at(200.0).pressure_and_slope() == (500.0, 0.0)

  expect curve.covers(10) and curve.covers(110)
  expect not curve.covers(9.999999) and not curve.covers(110.000001)
}

test "a flow within rounding error of a bend is read from that point, with the steeper slope" {
  curve = curve_of([(0, 3000), (1, 3000), (2, 500), (3, 500)])
  (bend, boost) = each((1.0, 3_000_000.0), (2.0, 500_000.0))
  reading = curve.at(bend + each(-1e-15, 0.0, 1e-15))
  expect reading.boost == boost and reading.fall.abs() < 1e-11 and reading.slope == 2500.0
}

test "a curve needs two points or more, with rising flows and no rise in pressure" {
  expect Curve.through(points_of([(0, 100), (10, 100)])) is not none
  expect Curve.through(points_of([])) is none
  expect Curve.through(points_of([(0, 100)])) is none
  expect Curve.through(points_of([(10, 100), (10, 50)])) is none
  expect Curve.through(points_of([(10, 100), (5, 50)])) is none
  expect Curve.through(points_of([(0, 100), (10, 101), (20, 0)])) is none
}
