// What makes a set of flows right for a network. These checks go by names, and on the very numbers
// that a planner is shown, so nothing has to be taken on trust from the solver.
import ./network { Airway, Network }
import ./units { Flow, Name }

// Flows are rounded to a millionth, and all 10,000 airways may meet at one junction.
pub const flow_tolerance: Flow = 0.01
const pressure_tolerance = 0.01  // Pa
const rounding = 0.000_001       // m³/s

pub type Flows = Map<Name, Flow>
pub type Pressures = Map<Name, F64>

// What enters a junction less what leaves it, in millionths of a m³/s.
pub spec fn surplus(network: Network, flows: Flows, junction: Name) -> Int {
  network.airways.entry_list().sum(it => delivered(it.value, flows.get(it.key), junction))
}

spec fn delivered(airway: Airway, flow: Flow?, junction: Name) -> Int {
  some(amount) = flow else return 0
  (if airway.to == junction { amount.units } else { 0 })
    - (if airway.from == junction { amount.units } else { 0 })
}

pub spec fn is_balanced(network: Network, flows: Flows) -> Bool {
  (every name, _ in network.airways { flows.has(name) })
    and every junction: Name { -10_000 <= surplus(network, flows, junction) <= 10_000 }
}

// Whether every airway has a flow, and what enters each junction leaves it.
pub fn junctions_balance(network: Network, flows: Flows) -> Bool {
  claim result == is_balanced(network, flows)

  var surpluses = Map<Name, Flow>()
  airways = network.airways.entry_list()
  for done, it in airways {
    invariant every i in 0..done { flows.has(airways[i].key) }
    invariant every junction: Name {
      (surpluses.get(junction) else 0).units
        == airways[..done].sum(each => delivered(each.value, flows.get(each.key), junction))
    }

    flow = flows.get(it.key) else return false
    surpluses.get_or_insert(it.value.to, 0) += flow
    surpluses.get_or_insert(it.value.from, 0) -= flow
  }

  surpluses.all((_, left) => -flow_tolerance <= left <= flow_tolerance)
}

// Whether each airway loses the difference in pressure between its ends. If so, the losses around
// every loop add up to zero, which is what it means for the flows to have settled.
pub fn pressures_match(network: Network, flows: Flows, pressures: Pressures) -> Bool {
  network.airways.all((name, airway) => {
    flow = F64(flows.get(name) else return false)
    start = pressures.get(airway.from) else return false
    end = pressures.get(airway.to) else return false
    least = pressure_lost(airway, flow - rounding) - pressure_tolerance
    most = pressure_lost(airway, flow + rounding) + pressure_tolerance
    least <= start - end <= most
  })
}

// Atkinson's square law, less what the fan adds.
fn pressure_lost(airway: Airway, flow: F64) -> F64 {
  boost = if airway.running_curve() is some(curve) { curve.at(flow).pressure } else { 0.0 }
  airway.total_resistance() * flow * flow.abs() - boost
}
