// Finds the airways in which a plan turns the air around. Each is compared with the airway that it
// was in `base`, which `renames` tells.
import ./airflow { Airflow }
import ./laws { Flows, flow_tolerance }
import ./network { Airway, Network }
import ./renames { Renames }
import ./revision { Revision }
import ./units { Flow, Name }

// The air runs against the way that it ran in `base`, at a junction that the airway has kept. If it
// didn't run at any, it's against the direction that the airway is declared in.
pub spec fn is_turned(
  base: Revision,
  renames: Renames,
  network: Network,
  flows: Flows,
  name: Name,
) -> Bool {
  some(it) = network.airways.get(name) else return false
  some(flow) = flows.get(name) else return false
  if ran_backward(base, renames, name, it) { flow > 0.01 } else { flow < -0.01 }
}

spec fn ran_backward(base: Revision, renames: Renames, name: Name, airway: Airway) -> Bool {
  some(origin) = renames.origin(base.network, name) else return false
  some(earlier) = base.network.airways.get(origin) else return false
  some(was) = base.flows.get(origin) else return false
  if earlier.from == airway.from or earlier.to == airway.to { return was < -0.01 }
  (earlier.from == airway.to or earlier.to == airway.from) and was > 0.01
}

// Over 0.01 m³/s runs along the airway toward this junction.
spec fn runs_to(junction: Name, airway: Airway, flow: Flow) -> Bool {
  (junction == airway.to and flow > 0.01) or (junction == airway.from and flow < -0.01)
}

spec fn runs_from(junction: Name, airway: Airway, flow: Flow) -> Bool {
  (junction == airway.from and flow > 0.01) or (junction == airway.to and flow < -0.01)
}

// The `reversed` view of `own` lists the airway, with its air running as it does in `flows`. It
// may have been renamed since.
pub spec fn is_listed(
  base: Revision,
  renames: Renames,
  own: Airflow,
  since_own: Renames,
  network: Network,
  flows: Flows,
  name: Name,
) -> Bool {
  since_own.origin(own.network, name) is some(own_name)
    and is_turned(base, renames, own.network, own.flows, own_name)
    and own.network.airways.get(own_name) is some(listed)
    and own.flows.get(own_name) is some(shown)
    and network.airways.get(name) is some(it)
    and flows.get(name) is some(flow)
    and if (shown > 0) == (flow > 0) {
      listed.from == it.from and listed.to == it.to
    } else {
      listed.from == it.to and listed.to == it.from
    }
}

// Returns them in order of name.
pub fn since(base: Revision, renames: Renames, airflow: Airflow) -> List<Name> {
  // At any junction that a tunnel keeps, no turn of the air is missed, and air that goes on as it
  // did isn't listed.
  claim every name, airway in airflow.network.airways {
    if renames.origin(base.network, name) is some(origin)
        and base.network.airways.get(origin) is some(earlier)
        and base.flows.get(origin) is some(was)
        and earlier.from != earlier.to
        and airway.from != airway.to {
      every junction in [airway.from, airway.to] {
        (if runs_to(junction, earlier, was) {
          result.has(name) == runs_from(junction, airway, airflow.flows[name])
        })
          and if runs_from(junction, earlier, was) {
            result.has(name) == runs_to(junction, airway, airflow.flows[name])
          }
      }
    }
  }

  // So it is for an airway that keeps both its ends.
  claim every name, airway in airflow.network.airways {
    if renames.origin(base.network, name) is some(origin)
        and base.network.airways.get(origin) is some(earlier)
        and earlier.from == airway.from
        and earlier.to == airway.to
        and base.flows.get(origin) is some(was)
        and not (-0.01 <= was <= 0.01) {
      result.has(name)
        == if was > 0 { airflow.flows[name] < -0.01 } else { airflow.flows[name] > 0.01 }
    }
  }

  claim every name: Name {
    result.has(name) == is_turned(base, renames, airflow.network, airflow.flows, name)
  }

  airflow.network.airways
    .filter(
      (name, airway) => is_reversed(earlier_flow(base, renames, name, airway), airflow.flows[name])
    )
    .keys()
    .sorted()
}

// Returns the airways of `merged` that `own` reverses, and whose air runs the same way in both.
pub fn foreseen(
  base: Revision,
  renames: Renames,
  own: Airflow,
  since_own: Renames,
  merged: Airflow,
) -> Set<Name> {
  claim every name: Name {
    result.has(name) == is_listed(base, renames, own, since_own, merged.network, merged.flows, name)
  }

  listed = Set.of(since(base, renames, own))
  Set.of(merged.network.airways.keys().filter(name => {
    own_name = since_own.origin(own.network, name) else return false
    listed.has(own_name) and course(own, own_name) == course(merged, name)
  }))
}

// Returns the junctions that an airway's air runs from and to.
fn course(airflow: Airflow, name: Name) -> (Name, Name)? {
  airway = try airflow.network.airways.get(name)
  if airflow.flows[name] > 0 { (airway.from, airway.to) } else { (airway.to, airway.from) }
}

// Returns the flow that an airway had in `base`, in the direction that it's declared in now. That's
// none if it's new, or has kept neither junction.
pub fn earlier_flow(base: Revision, renames: Renames, name: Name, airway: Airway) -> Flow? {
  origin = try renames.origin(base.network, name)
  earlier = base.network.airways[origin]
  flow = try base.flows.get(origin)
  if earlier.from == airway.from or earlier.to == airway.to { return flow }
  if earlier.from == airway.to or earlier.to == airway.from { -flow } else { none }
}

// A flow within the tolerance is still air. Where there was no flow to go by, the air is expected
// to run the way that the airway was declared.
fn is_reversed(was: Flow?, now: Flow) -> Bool {
  if was is some(flow) and flow < -flow_tolerance {
    now > flow_tolerance
  } else {
    now < -flow_tolerance
  }
}
