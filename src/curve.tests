fn curve_of(points: [(FanFlow, FanPressure)]) -> Curve? {
  Curve.through(points.map(((flow, pressure)) => Point { flow, pressure }))
}

test "a curve is straight between its points, and level beyond them" {
  curve = curve_of([(10, 3000), (60, 2500), (110, 500)]) else panic("that's a curve")
  expect curve.at(-5.0) == Reading { pressure: 3000.0, slope: 0.0 }
  expect curve.at(10.0) == Reading { pressure: 3000.0, slope: 10.0 }
  expect curve.at(35.0) == Reading { pressure: 2750.0, slope: 10.0 }
  expect curve.at(85.0) == Reading { pressure: 1500.0, slope: 40.0 }
  expect curve.at(200.0) == Reading { pressure: 500.0, slope: 0.0 }

  expect curve.covers(10) and curve.covers(110)
  expect not curve.covers(9.999999) and not curve.covers(110.000001)
}

test "a curve needs two points or more, with rising flows and no rise in pressure" {
  expect curve_of([(0, 100), (10, 100)]) is not none
  expect curve_of([]) is none
  expect curve_of([(0, 100)]) is none
  expect curve_of([(10, 100), (10, 50)]) is none
  expect curve_of([(10, 100), (5, 50)]) is none
  expect curve_of([(0, 100), (10, 101), (20, 0)]) is none
}
