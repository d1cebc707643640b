// Networks, airflows and revisions for the tests.
import bytes { Bytes }
import ./airflow { Airflow }
import ./curve { Curve, Point }
import ./laws { Flows }
import ./network { Area, Edit, Network }
import ./renames { Renames }
import ./revision { Revision }
import ./units { FanFlow, FanPressure, Name }
import ./upset { Percent, Position, Setting, Upset }

pub fn points_of(pairs: [(FanFlow, FanPressure)]) -> List<Point> {
  pairs.map(((flow, pressure)) => Point { flow, pressure })
}

pub fn curve_of(pairs: [(FanFlow, FanPressure)]) -> Curve {
  Curve.through(points_of(pairs)) else panic("not a curve")
}

pub fn upset_of(percent: Percent, settings: [(Name, Position)]) -> Upset {
  Upset.of(percent, settings.map(((airway, position)) => Setting { airway, position }))
    else panic("not an upset")
}

pub fn edited(take network: Network, edits: [Edit]) -> Network {
  for change in edits { network.apply(change) }
  network
}

// The fan draws 30 m³/s. The east crew gets 20 of that, and the west crew 10.
pub fn two_crews() -> Network {
  edited(Network.empty(), [
    :tunnel("shaft", "surface", "foot", 0.5),
    :tunnel("east", "foot", "top", 1),
    :tunnel("west", "foot", "top", 4),
    :tunnel("raise", "top", "surface", 0.5),
    :fit_fan("raise", curve_of([(0, 1600), (100, 600)])),
    :area("east-crew", Area { airway: "east", need: 15 }),
    :area("west-crew", Area { airway: "west", need: 9 }),
  ])
}

pub fn airflow_of(network: Network, max_rounds: Int = 1_000) -> Airflow {
  Airflow.of(Frozen.of(network), max_rounds)
}

// Returns what committing this network would publish, with no airway renamed.
pub fn revision_after(latest: Revision, network: Network) -> Revision {
  latest.next(airflow_of(network), Renames())
}

pub fn first_revision(network: Network) -> Revision { revision_after(Revision.empty(), network) }

data SavedEarlier { number: Int, network: Network, flows: Flows, fresh: Flows }
SavedEarlier is Bytes

// Returns a revision as it's read from a file that was written before pressures were kept.
pub fn saved_without_pressures(it: Revision) -> Revision {
  saved = SavedEarlier {
    number: it.number,
    network: it.network.value,
    flows: it.flows,
    fresh: it.fresh,
  }

  bytes.try_decode<Revision>(bytes.encode(saved)) else panic("it wasn't read")
}
