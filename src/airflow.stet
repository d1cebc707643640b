// The settled flow of air through a network.
import ./forest { Ends }
import ./fresh_air { Currents }
import ./hardy_cross { Branch }
import ./laws { Flows, Pressures }
import ./network { Area, Network }
import ./rejection { Rejection }
import ./units { Flow, Name, Pressure }

pub type Airflow {
  pub readonly network: Frozen<Network>,
  pub readonly flows: Flows,
  pub readonly fresh: Flows,  // The fresh air that each working area gets.
  pub readonly pressures: Pressures,
}
  // There's no way to make an Airflow from a calculation that didn't settle.
  claim laws.is_balanced(@network.value, @flows)
  claim laws.is_settled(@network.value, @flows, @pressures)
  claim laws.fans_are_on_curves(@network.value, @flows)

  // An area gets no more fresh air than runs along its airway, and none if that runs backward.
  claim every name, area in @network.areas {
    @fresh.get(name) is some(air) and 0 <= air <= max(@flows.get(area.airway) else 0, 0)
  }

  // This is the first claim again, in the form that a Revision's reader can test.
  claim laws.junctions_balance(@network.value, @flows)

pub fn Airflow.of(network: Frozen<Network>, max_rounds: Int) -> Airflow fails Rejection {
  claim if succeeds { identical(result.network, network) }
  claim if succeeds {
    identical(result.fresh, fresh_by_area(network.value, result.flows))
  }

  (flows, pressures) = solve(network.value, max_rounds) else fail Rejection.unsettled
  if not laws.junctions_balance(network.value, flows) { fail Rejection.unsettled }
  if not laws.pressures_match(network.value, flows, pressures) { fail Rejection.unsettled }
  if laws.fan_off_curve(network.value, flows) is some(name) { fail Rejection.off_curve(name) }
  Airflow { network, flows, fresh: fresh_by_area(network.value, flows), pressures }
}

fn fresh_by_area(network: Network, flows: Flows) -> Flows {
  claim every name, area in network.areas {
    result.get(name) == Currents.new(network, flows).fresh_flow(area.airway)
  }

  claim every name, area in network.areas {
    result.get(name) is some(air) and 0 <= air <= max(flows.get(area.airway) else 0, 0)
  }

  currents = Currents.new(network, flows)
  var fresh = Flows()
  for name, area in network.areas { fresh[name] = currents.fresh_flow(area.airway) }
  fresh
}

// Returns the working areas that are short of air, in order of name.
pub fn Airflow.starved(self) -> List<Name> {
  claim every name: Name {
    result.has(name) == (@network.areas.get(name) is some(area) and @fresh[name] < area.need)
  }

  @network.areas.filter((name, area) => @is_short(name, area)).keys().sorted()
}

// Fresh air is never more than the flow, but testing both keeps the rule from resting on that.
fn Airflow.is_short(self, name: Name, area: Area) -> Bool {
  @fresh[name] < area.need or @flows[area.airway] < area.need
}

// Airways go in order of name, so that the answer doesn't depend on the order of a planner's edits.
fn solve(network: Network, max_rounds: Int) -> (Flows, Pressures)? {
  names = network.airways.keys().sorted()
  var junctions = Map<Name, Bool>(), branches = List<Branch>()
  for name in names {
    airway = network.airways[name]
    from = junctions.position_or_insert(airway.from, true)
    to = junctions.position_or_insert(airway.to, true)
    branches.push(Branch {
      ends: Ends { from, to },
      resistance: airway.total_resistance(),
      fan: airway.running_curve(),
    })
  }

  solution = try hardy_cross.balance(junctions.size, branches, max_rounds)
  var flows = Flows(), pressures = Pressures()
  for i, name in names {
    flows[name] = Flow.from_float(solution.flows[i], :half_even) else panic("fans have limits")
  }

  for i, pressure in solution.pressures {
    pressures[junctions.key_at(i)] =
      Pressure.from_float(pressure, :half_even) else panic("fans have limits")
  }

  (flows, pressures)
}
