// Tries upsets and risks, each on a copy of the plan, so the plan and its flows stay as they are.
import ./airflow { Airflow }
import ./network { Network }
import ./rejection { Rejection }
import ./units { Flow, Name, Need }
import ./upset { Percent, Setting, Upset }

const max_risks = 1_000

// An area that gets less fresh air than it requires.
pub data Shortfall { area: Name, required: Flow, fresh: Flow }

// The shortfalls are in order of name.
pub type Failure = starved(List<Shortfall>) | off_curve(airway: Name) | unsettled

// With the upset's settings, the flows settle with every fan on its curve, and each area gets at
// least the upset's percent of its need.
pub spec fn survives(plan: Network, upset: Upset, max_rounds: Int) -> Bool {
  air_during(plan, upset, max_rounds) returns airflow and every name, area in plan.areas {
    airflow.fresh.get(name) is some(air) and 100 * air.units >= upset.percent * area.need.units
  }
}

// Returns none if the plan survives the upset.
pub fn failure(plan: Network, upset: Upset, max_rounds: Int) -> Failure? {
  claim (result is none) == survives(plan, upset, max_rounds)

  // However low the percent or the need, an upset that passes leaves no crew in still or stale air.
  claim if result is none {
    air_during(plan, upset, max_rounds) returns airflow and every name, area in plan.areas {
      airflow.flows[area.airway] > 0 and airflow.fresh[name] > 0
    }
  }

  airflow = air_during(plan, upset, max_rounds) catch reason {
    return if reason is :off_curve(airway) { :off_curve(airway) } else { :unsettled }
  }

  short = shortfalls(airflow, upset.percent)
  if short.is_empty() { none } else { :starved(short) }
}

fn air_during(plan: Network, upset: Upset, max_rounds: Int) -> Airflow fails Rejection {
  claim if succeeds { identical(result.network.value, plan.during(upset)) }

  Airflow.of(Frozen.of(plan.during(upset)), max_rounds)
}

fn shortfalls(airflow: Airflow, percent: Percent) -> List<Shortfall> {
  claim result.is_empty() == every name, area in airflow.network.areas {
    100 * airflow.fresh[name].units >= percent * area.need.units
  }

  var short = List<Shortfall>()
  for name, area in airflow.network.areas {
    (required, fresh) = (percent_of(area.need, percent), airflow.fresh[name])
    if fresh < required { short.push(Shortfall { area: name, required, fresh }) }
  }

  short.sorted_by(it => it.area[..])
}

// It's rounded up to a millionth.
fn percent_of(need: Need, percent: Percent) -> Flow {
  Flow.units((need.units * percent).ceil_div(100))
}

pub spec fn survives_all(plan: Network, max_rounds: Int) -> Bool {
  opaque  // Callers only pass this fact on.

  every _, upset in plan.upsets { survives(plan, upset, max_rounds) }
}

// Returns the plan's upsets that fail, in order of name.
pub fn exposed(plan: Network, max_rounds: Int) -> List<Name> {
  claim every name: Name {
    result.has(name)
      == (plan.upsets.get(name) is some(upset) and not survives(plan, upset, max_rounds))
  }

  claim result.is_empty() == survives_all(plan, max_rounds)

  var failing = List<Name>()
  for name, upset in plan.upsets {
    if failure(plan, upset, max_rounds) is not none { failing.push(name) }
  }

  failing.sorted()
}

// ## Risks

// The setting opens a door that's shut, or stops a fan that's running.
spec fn is_risk(plan: Network, setting: Setting) -> Bool {
  some(airway) = plan.airways.get(setting.airway) else return false
  match setting.position {
    :open => airway.door is some(door) and door.is_shut
    :off => airway.fan is some(fan) and fan.is_on
    :shut | :on => false
  }
}

// Returns them in the order of settings.
pub fn risks(plan: Network) -> List<Setting> {
  claim if succeeds {
    every it: Setting { result.has(it) == is_risk(plan, it) }
  }

  names = plan.airways.keys().sorted()
  var settings = List<Setting>()
  for done, name in names {
    invariant every it: Setting {
      settings.has(it) == (names[..done].has(it.airway) and is_risk(plan, it))
    }

    airway = plan.airways[name]
    if airway.door?.is_shut == true { settings.push(Setting { airway: name, position: :open }) }
    if airway.fan?.is_on == true { settings.push(Setting { airway: name, position: :off }) }
  }

  if settings.size > max_risks { fail Rejection.too_many("doors and fans to try") }
  settings
}

// Returns the area with the smallest share of what it requires, or the first of several. Floats
// couldn't tell all shares apart, so they're compared by cross-multiplying.
pub fn worst(short: [Shortfall]) -> Shortfall {
  require not short.is_empty()

  var least = short[0]
  for it in short {
    if i128(it.fresh.units) * least.required.units < i128(least.fresh.units) * it.required.units {
      least = it
    }
  }

  least
}
