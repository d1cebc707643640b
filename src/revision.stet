// A committed version of the mine. After the first, each one is made from a settled Airflow.
import bytes { Bytes }
import ./airflow { Airflow }
import ./laws { Flows, Pressures }
import ./lineage { Lineage }
import ./network { Network }
import ./rejection { Rejection }
import ./renames { Renames }

pub type Revision {
  pub readonly number: Int,
  pub readonly network: Frozen<Network>,
  pub readonly flows: Flows,  // By airway.
  pub readonly fresh: Flows,  // By area.

  // By junction. They show that the flows settled. A revision that was saved before they were kept
  // has none, but State.rules lets no other be published without them.
  pub readonly pressures: Pressures? = none,

  pub readonly lineage: Lineage = Lineage(),
}
  // These are all tested again when a revision is read from the disk.
  claim @network.airways.is_empty() or laws.junctions_balance(@network.value, @flows)
  claim laws.fans_are_on_curves(@network.value, @flows)
  claim if @pressures is some(found) { laws.pressures_match(@network.value, @flows, found) }

  // No crew is short of air.
  claim every name, area in @network.areas {
    @flows.get(area.airway) is some(flow)
      and flow >= area.need
      and @fresh.get(name) is some(air)
      and air >= area.need
  }

pub Revision is Bytes

// The mine before anything has been committed.
pub fn Revision.empty() -> Revision {
  Revision { number: 0, network: Frozen.of(Network.empty()), flows: Flows(), fresh: Flows() }
}

pub fn Revision.renames_since(self, base: Revision) -> Renames {
  @lineage.since(base.number, base.network, base.lineage)
}

// The renames are those since this revision.
pub fn Revision.next(self, airflow: Airflow, renames: Renames) -> Revision fails Rejection {
  claim succeeds == every name, area in airflow.network.areas {
    airflow.flows[area.airway] >= area.need and airflow.fresh[name] >= area.need
  }

  claim if succeeds {
    result.number == @number + 1
      and identical(result.network, airflow.network)
      and identical(result.flows, airflow.flows)
      and identical(result.fresh, airflow.fresh)
      and result.pressures is not none
  }

  starved = airflow.starved()
  if starved.first() is some(area) { fail Rejection.starved(area, starved.size - 1) }
  Revision {
    number: @number + 1,
    network: airflow.network,
    flows: airflow.flows,
    fresh: airflow.fresh,
    pressures: airflow.pressures,
    lineage: @lineage.next(@network, @number + 1, airflow.network, renames),
  }
}
