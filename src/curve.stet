// A fan's curve: the pressure that it adds at each flow, as straight lines between points.
import bytes { Bytes }
import ./units { FanFlow, FanPressure, Flow }

pub const max_points = 32

pub data Point { flow: FanFlow, pressure: FanPressure }

// Pressure never rises with flow. A curve that included a fan's stall region could balance a
// network in several ways, and the one that we found needn't be the one that the mine takes.
pub type Curve { pub readonly points: List<Point> } where is_curve(points)

pub Curve is Bytes

fn is_curve(points: [Point]) -> Bool {
  2 <= points.size <= max_points and every i in 1..points.size {
    points[i - 1].flow < points[i].flow and points[i - 1].pressure >= points[i].pressure
  }
}

pub fn Curve.through(take points: List<Point>) -> Curve? {
  if is_curve(points) { Curve { points } } else { none }
}

// Whether the points say what the fan does at this flow.
pub fn Curve.covers(self, flow: Flow) -> Bool {
  claim result == (@points.any(it => it.flow <= flow) and @points.any(it => it.flow >= flow))

  @points[0].flow <= flow <= @points[@points.size - 1].flow
}

// The share of a calculated flow or pressure that may be rounding error.
pub const rounding = 1e-13

// A fan's pressure is `boost`, the nearest point's pressure in whole millipascals, less `fall`
// pascals. It loses `slope` more for each further m³/s, which at a bend is the steeper side's.
pub data Reading { boost: F64, fall: F64, slope: F64 }

pub fn Curve.at(self, flow: F64) -> Reading {
  next = @points.partition_point(point => F64(point.flow) <= flow)
  (left, right) = (max(next - 1, 0), min(next, @points.size - 1))
  nearest = if 2.0 * flow <= F64(@points[left].flow + @points[right].flow) { left } else { right }
  past = flow - F64(@points[nearest].flow)
  slope = @slope_before(next)
  is_at_bend = past.abs() <= rounding * flow.abs()
  Reading {
    boost: F64(@points[nearest].pressure.units),
    fall: slope * past,
    slope: if is_at_bend { max(@slope_before(nearest), @slope_before(nearest + 1)) } else { slope },
  }
}

// The curve is taken to be level beyond its ends, so that a calculation can pass through there.
fn Curve.slope_before(self, index: Size) -> F64 {
  if index == 0 or index == @points.size { return 0.0 }
  (left, right) = (@points[index - 1], @points[index])
  F64(left.pressure - right.pressure) / F64(right.flow - left.flow)
}
