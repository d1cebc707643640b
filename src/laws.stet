// What makes a set of flows right for a network. These checks go by names, and on the very numbers
// that a planner is shown, so nothing has to be taken on trust from the solver. Their arithmetic is
// exact, and they read doors, fans and curves for themselves, since a slip in a helper that the
// solver shared would pass unseen.
import ./curve { Curve, Point }
import ./network { Airway, Network }
import ./units { Flow, Name, Pressure }

// Flows are rounded to a millionth, and all 10,000 airways may meet at one junction.
pub const flow_tolerance: Flow = 0.01
const pressure_tolerance: Pressure = 0.01

pub type Flows = Map<Name, Flow>
pub type Pressures = Map<Name, Pressure>

// ## Junctions

// What enters a junction less what leaves it, in millionths of a m³/s.
pub spec fn surplus(network: Network, flows: Flows, junction: Name) -> Int {
  network.airways.entry_list().sum(it => delivered(it.value, flows.get(it.key), junction))
}

spec fn delivered(airway: Airway, flow: Flow?, junction: Name) -> Int {
  some(amount) = flow else return 0
  (if airway.to == junction { amount.units } else { 0 })
    - (if airway.from == junction { amount.units } else { 0 })
}

pub spec fn is_balanced(network: Network, flows: Flows) -> Bool {
  (every name, _ in network.airways { flows.has(name) })
    and every junction: Name { -10_000 <= surplus(network, flows, junction) <= 10_000 }
}

// Whether every airway has a flow, and what enters each junction leaves it.
pub fn junctions_balance(network: Network, flows: Flows) -> Bool {
  claim result == is_balanced(network, flows)
  claim never panics

  var surpluses = Map<Name, i128>()
  airways = network.airways.entry_list()
  for done, it in airways {
    invariant every i in 0..done { flows.has(airways[i].key) }
    invariant surpluses.size <= 2 * done
    invariant every _, left in surpluses { -(done << 64) <= left <= done << 64 }
    invariant every junction: Name {
      (surpluses.get(junction) else 0)
        == airways[..done].sum(each => delivered(each.value, flows.get(each.key), junction))
    }

    flow = flows.get(it.key) else return false
    surpluses.get_or_insert(it.value.to, 0) += flow.units
    surpluses.get_or_insert(it.value.from, 0) -= flow.units
  }

  surpluses.all((_, left) => -flow_tolerance.units <= left <= flow_tolerance.units)
}

// ## Pressures
//
// Flows are in millionths of a m³/s, as resistances are in millionths. So R·Q² comes out in
// attopascals, of which a pascal has 10¹⁸.

const per_micropascal = 1_000_000_000_000
const per_millipascal = 1_000_000_000_000_000

// Each airway loses the difference in pressure between its ends. If so, the losses around every
// loop add up to zero, which is what it means for the flows to have settled.
pub spec fn is_settled(network: Network, flows: Flows, pressures: Pressures) -> Bool {
  every name, airway in network.airways {
    flows.get(name) is some(flow)
      and pressures.get(airway.from) is some(start)
      and pressures.get(airway.to) is some(end)
      and loses(airway, flow.units, start.units - end.units)
  }
}

// That's to within 0.01 Pa, for some flow within a millionth of the one that's shown.
spec fn loses(airway: Airway, flow: Int, micropascals: Int) -> Bool {
  loss(airway, flow - 1) <= (micropascals + 10_000) * 1_000_000_000_000
    and loss(airway, flow + 1) >= (micropascals - 10_000) * 1_000_000_000_000
}

// Atkinson's square law for the tunnel and a shut door, less what a running fan adds.
spec fn loss(airway: Airway, flow: Int) -> Int {
  door = if airway.door is some(it) and it.is_shut { it.resistance.units } else { 0 }
  fan = if airway.fan is some(it) and it.is_on { height(it.curve.points, flow) } else { 0 }
  (airway.resistance.units + door) * (flow * flow.abs()) - fan
}

// A curve is straight between its points, and level beyond them.
spec fn height(points: [Point], flow: Int) -> Int {
  next = points.find_where(point => flow < point.flow.units) else points.size
  left = points.get(max(next - 1, 0)) else return 0
  right = points.get(next) else left
  width = right.flow.units - left.flow.units
  if width <= 0 { return left.pressure.units * 1_000_000_000_000_000 }
  weighted = left.pressure.units * (right.flow.units - flow)
    + right.pressure.units * (flow - left.flow.units)
  weighted * 1_000_000_000_000_000 / width
}

pub fn pressures_match(network: Network, flows: Flows, pressures: Pressures) -> Bool {
  claim result == is_settled(network, flows, pressures)
  claim never panics

  network.airways.all((name, airway) => {
    flow = flows.get(name) else return false
    start = pressures.get(airway.from) else return false
    end = pressures.get(airway.to) else return false
    pressure_matches(airway, flow, start, end)
  })
}

fn pressure_matches(airway: Airway, flow: Flow, start: Pressure, end: Pressure) -> Bool {
  claim result == loses(airway, flow.units, start.units - end.units)

  // With no fan to drive it, air never runs toward a higher pressure.
  claim if result and airway.fan?.is_on != true and flow > 0 { end.units - start.units <= 10_000 }

  across = (i128(start.units) - end.units) * per_micropascal
  tolerance = i128(pressure_tolerance.units) * per_micropascal
  (less, more) = (i128(flow.units) - 1, i128(flow.units) + 1)
  friction(airway, less) <= across + boost(airway, less) + tolerance
    and friction(airway, more) >= across + boost(airway, more) - tolerance
}

// A flow, or the one just beside it.
type NearFlow = i128 where i128(Int.min_value()) - 1 <= it <= i128(Int.max_value()) + 1

// A loss that's too large to hold is beyond any pressure, so the largest value stands for it.
fn friction(airway: Airway, flow: NearFlow) -> i128 {
  var resistance = i128(airway.resistance.units)
  if airway.door is some(door) and door.is_shut { resistance += door.resistance.units }
  resistance.checked_mul(flow * flow.abs())
    else if flow > 0 { i128.max_value() } else { i128.min_value() }
}

fn boost(airway: Airway, flow: NearFlow) -> i128 {
  if airway.fan is some(fan) and fan.is_on { pressure_on(fan.curve, flow) } else { 0 }
}

fn pressure_on(curve: Curve, flow: NearFlow) -> i128 {
  claim result == height(curve.points, flow)
  claim 0 <= result <= 100_000_000 * per_millipascal

  points = curve.points
  next = points.find_where(point => flow < point.flow.units) else points.size
  if next == 0 { return i128(points[0].pressure.units) * per_millipascal }
  left = points[next - 1]
  right = points.get(next) else return i128(left.pressure.units) * per_millipascal
  width = right.flow.units - left.flow.units
  fall = (flow - left.flow.units) * (left.pressure.units - right.pressure.units)
  (i128(left.pressure.units) * width - fall) * per_millipascal / width
}

// ## Fans

// Every running fan has a point of its curve on each side of its flow.
pub spec fn fans_are_on_curves(network: Network, flows: Flows) -> Bool {
  every name, airway in network.airways {
    if airway.fan is some(fan) and fan.is_on {
      flows.get(name) is some(flow)
        and fan.curve.points.any(point => point.flow <= flow)
        and fan.curve.points.any(point => point.flow >= flow)
    }
  }
}

// Returns the airway of a running fan that's off its curve.
pub fn fan_off_curve(network: Network, flows: Flows) -> Name? {
  claim (result is none) == fans_are_on_curves(network, flows)

  for name, airway in network.airways {
    if airway.fan is some(fan) and fan.is_on {
      flow = flows.get(name) else return name
      if not fan.curve.covers(flow) { return name }
    }
  }

  none
}
