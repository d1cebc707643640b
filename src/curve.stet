// A fan's curve: the pressure that it adds at each flow, as straight lines between points.
import bytes { Bytes }
import ./units { FanFlow, FanPressure, Flow }

pub const max_points = 32

pub data Point { flow: FanFlow, pressure: FanPressure }

// Pressure never rises with flow. A curve that included a fan's stall region could balance a
// network in several ways, and the one that we found needn't be the one that the mine takes.
pub type Curve { pub readonly points: List<Point> } where is_curve(points)

pub Curve is Bytes

fn is_curve(points: [Point]) -> Bool {
  2 <= points.size <= max_points and every i in 1..points.size {
    points[i - 1].flow < points[i].flow and points[i - 1].pressure >= points[i].pressure
  }
}

pub fn Curve.through(take points: List<Point>) -> Curve? {
  if is_curve(points) { Curve { points } } else { none }
}

// Whether the points say what the fan does at this flow.
pub fn Curve.covers(self, flow: Flow) -> Bool {
  claim result == (@points.any(it => it.flow <= flow) and @points.any(it => it.flow >= flow))

  @points[0].flow <= flow <= @points[@points.size - 1].flow
}

// A pressure in pascals, and how many it loses for each further m³/s.
pub data Reading { pressure: F64, slope: F64 }

// The curve is taken to be level beyond its ends, so that a calculation can pass through there.
pub fn Curve.at(self, flow: F64) -> Reading {
  next = @points.partition_point(point => F64(point.flow) <= flow)
  if next == 0 {
    return Reading { pressure: F64(@points[0].pressure), slope: 0.0 }
  }

  left = @points[next - 1]
  right = @points.get(next) else return Reading { pressure: F64(left.pressure), slope: 0.0 }
  slope = F64(left.pressure - right.pressure) / F64(right.flow - left.flow)
  Reading { pressure: F64(left.pressure) - slope * (flow - F64(left.flow)), slope }
}
