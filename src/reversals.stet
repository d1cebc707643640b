// Finds the airways in which a plan turns the air around.
import ./airflow { Airflow }
import ./laws { flow_tolerance }
import ./network { Airway }
import ./revision { Revision }
import ./units { Flow, Name }

// Returns them in order of name.
pub fn since(base: Revision, airflow: Airflow) -> List<Name> {
  // No real turn of the air is missed, and air that goes on as it did isn't listed.
  claim every name, airway in airflow.network.airways {
    if base.network.airways.get(name) is some(earlier)
        and earlier.from == airway.from
        and earlier.to == airway.to
        and base.flows.get(name) is some(was)
        and not (-0.01 <= was <= 0.01) {
      result.has(name)
        == if was > 0 { airflow.flows[name] < -0.01 } else { airflow.flows[name] > 0.01 }
    }
  }

  airflow.network.airways
    .filter((name, airway) => is_reversed(earlier_flow(base, name, airway), airflow.flows[name]))
    .keys()
    .sorted()
}

// Returns the flow that an airway had in `base`, in the direction that it's declared in now. That's
// none if it's new, or now joins other junctions.
pub fn earlier_flow(base: Revision, name: Name, airway: Airway) -> Flow? {
  earlier = try base.network.airways.get(name)
  flow = try base.flows.get(name)
  if earlier.from == airway.from and earlier.to == airway.to { return flow }
  if earlier.from == airway.to and earlier.to == airway.from { -flow } else { none }
}

// A flow within the tolerance is still air. Where there was no flow to go by, the air is expected
// to run the way that the airway was declared.
fn is_reversed(was: Flow?, now: Flow) -> Bool {
  if was is some(flow) and flow < -flow_tolerance {
    now > flow_tolerance
  } else {
    now < -flow_tolerance
  }
}
