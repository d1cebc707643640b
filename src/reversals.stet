// Finds the airways in which a plan turns the air around.
import ./airflow { Airflow }
import ./alignment { Merged }
import ./laws { Flows, flow_tolerance }
import ./network { Airway, Network }
import ./renames { Renames }
import ./revision { Revision }
import ./units { Flow, Name }

// The revision that a network's air is compared with, and that network's renames since then.
pub data Baseline { revision: read Revision, renames: read Renames }

// The air runs against the way that it ran in the baseline, at a junction that the airway has kept.
// If it didn't run at any, it's against the direction that the airway is declared in.
pub spec fn is_turned(baseline: Baseline, network: Network, flows: Flows, name: Name) -> Bool {
  some(it) = network.airways.get(name) else return false
  some(flow) = flows.get(name) else return false
  if ran_backward(baseline, name, it) { flow > 0.01 } else { flow < -0.01 }
}

spec fn ran_backward(baseline: Baseline, name: Name, airway: Airway) -> Bool {
  base = baseline.revision
  some(origin) = baseline.renames.origin(base.network, name) else return false
  some(earlier) = base.network.airways.get(origin) else return false
  some(was) = base.flows.get(origin) else return false
  if earlier.from == airway.from or earlier.to == airway.to { return was < -0.01 }
  (earlier.from == airway.to or earlier.to == airway.from) and was > 0.01
}

// Over 0.01 m³/s runs along the airway toward this junction.
spec fn runs_to(junction: Name, airway: Airway, flow: Flow) -> Bool {
  (junction == airway.to and flow > 0.01) or (junction == airway.from and flow < -0.01)
}

spec fn runs_from(junction: Name, airway: Airway, flow: Flow) -> Bool {
  (junction == airway.from and flow > 0.01) or (junction == airway.to and flow < -0.01)
}

// The `reversed` view of `own` lists the airway, with its air running as it does in `flows`, which
// are the merged network's. The merge may have renamed it.
pub spec fn is_listed(
  baseline: Baseline,
  own: Airflow,
  merged: Merged,
  flows: Flows,
  name: Name,
) -> Bool {
  merged.since_mine.origin(own.network, name) is some(own_name)
    and is_turned(baseline, own.network, own.flows, own_name)
    and own.network.airways.get(own_name) is some(listed)
    and own.flows.get(own_name) is some(shown)
    and merged.network.airways.get(name) is some(it)
    and flows.get(name) is some(flow)
    and if (shown > 0) == (flow > 0) {
      listed.from == it.from and listed.to == it.to
    } else {
      listed.from == it.to and listed.to == it.from
    }
}

// Returns them in order of name.
pub fn since(baseline: Baseline, airflow: Airflow) -> List<Name> {
  spec base = baseline.revision

  // At any junction that a tunnel keeps, no turn of the air is missed, and air that goes on as it
  // did isn't listed.
  claim every name, airway in airflow.network.airways {
    if baseline.renames.origin(base.network, name) is some(origin)
        and base.network.airways.get(origin) is some(earlier)
        and base.flows.get(origin) is some(was)
        and earlier.from != earlier.to
        and airway.from != airway.to {
      every junction in [airway.from, airway.to] {
        (if runs_to(junction, earlier, was) {
          result.has(name) == runs_from(junction, airway, airflow.flows[name])
        })
          and if runs_from(junction, earlier, was) {
            result.has(name) == runs_to(junction, airway, airflow.flows[name])
          }
      }
    }
  }

  claim every name: Name {
    result.has(name) == is_turned(baseline, airflow.network, airflow.flows, name)
  }

  airflow.network.airways
    .filter(
      (name, airway) => is_reversed(earlier_flow(baseline, name, airway), airflow.flows[name])
    )
    .keys()
    .sorted()
}

// Returns the merged airways that `own` reverses, and whose air runs the same way in `flows`.
pub fn foreseen(baseline: Baseline, own: Airflow, merged: Merged, flows: Flows) -> Set<Name> {
  claim every name: Name {
    result.has(name) == is_listed(baseline, own, merged, flows, name)
  }

  listed = Set.of(since(baseline, own))
  Set.of(merged.network.airways.keys().filter(name => {
    own_name = merged.since_mine.origin(own.network, name) else return false
    listed.has(own_name)
      and course(own.network, own.flows, own_name) == course(merged.network, flows, name)
  }))
}

// Returns the junctions that an airway's air runs from and to.
fn course(network: Network, flows: Flows, name: Name) -> (Name, Name)? {
  airway = try network.airways.get(name)
  if flows[name] > 0 { (airway.from, airway.to) } else { (airway.to, airway.from) }
}

// Returns the flow that an airway had in the baseline, in the direction that it's declared in now.
// That's none if it's new, or has kept neither junction.
pub fn earlier_flow(baseline: Baseline, name: Name, airway: Airway) -> Flow? {
  base = baseline.revision
  origin = try baseline.renames.origin(base.network, name)
  earlier = base.network.airways[origin]
  flow = try base.flows.get(origin)
  if earlier.from == airway.from or earlier.to == airway.to { return flow }
  if earlier.from == airway.to or earlier.to == airway.from { -flow } else { none }
}

// A flow within the tolerance is still air. Where there was no flow to go by, the air is expected
// to run the way that the airway was declared.
fn is_reversed(was: Flow?, now: Flow) -> Bool {
  if was is some(flow) and flow < -flow_tolerance {
    now > flow_tolerance
  } else {
    now < -flow_tolerance
  }
}
