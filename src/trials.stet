// Tries upsets on a plan. Each is tried on a copy, so the plan and its flows stay as they are.
import ./airflow { Airflow }
import ./network { Network, is_fitted }
import ./units { Flow, Name, Need }
import ./upset { Percent, Upset }

// An area that gets less fresh air than it requires.
pub data Shortfall { area: Name, required: Flow, fresh: Flow }

// The shortfalls are in order of name.
pub type Failure = starved(List<Shortfall>) | off_curve(airway: Name) | unsettled

// With the upset's settings, the flows settle with every fan on its curve, and each area gets at
// least the upset's percent of its need.
pub spec fn survives(plan: Network, upset: Upset, max_rounds: Int) -> Bool {
  Airflow.of(Frozen.of(plan.during(upset)), max_rounds) returns airflow
    and every name, area in plan.areas {
      airflow.fresh.get(name) is some(air) and 100 * air.units >= upset.percent * area.need.units
    }
}

// Returns none if the plan survives the upset.
pub fn failure(plan: Network, upset: Upset, max_rounds: Int) -> Failure? {
  proved require every it in upset.settings { is_fitted(plan.airways, it) }

  claim (result is none) == survives(plan, upset, max_rounds)

  airflow = Airflow.of(Frozen.of(plan.during(upset)), max_rounds) catch reason {
    return if reason is :off_curve(airway) { :off_curve(airway) } else { :unsettled }
  }

  short = shortfalls(airflow, upset.percent)
  if short.is_empty() { none } else { :starved(short) }
}

fn shortfalls(airflow: Airflow, percent: Percent) -> List<Shortfall> {
  claim result.is_empty() == every name, area in airflow.network.areas {
    100 * airflow.fresh[name].units >= percent * area.need.units
  }

  var short = List<Shortfall>()
  for name, area in airflow.network.areas {
    (required, fresh) = (percent_of(area.need, percent), airflow.fresh[name])
    if fresh < required { short.push(Shortfall { area: name, required, fresh }) }
  }

  short.sorted_by(it => it.area[..])
}

// It's rounded up to a millionth.
fn percent_of(need: Need, percent: Percent) -> Flow {
  Flow.units((need.units * percent).ceil_div(100))
}

pub spec fn survives_all(plan: Network, max_rounds: Int) -> Bool {
  opaque  // Callers only pass this fact on.

  every _, upset in plan.upsets { survives(plan, upset, max_rounds) }
}

// Returns the plan's upsets that fail, in order of name.
pub fn exposed(plan: Network, max_rounds: Int) -> List<Name> {
  claim every name: Name {
    result.has(name)
      == (plan.upsets.get(name) is some(upset) and not survives(plan, upset, max_rounds))
  }

  claim result.is_empty() == survives_all(plan, max_rounds)

  plan.upsets.filter((_, upset) => failure(plan, upset, max_rounds) is not none).keys().sorted()
}
