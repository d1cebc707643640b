import ./network { Area, Edit }
import ./samples { airflow_of, curve_of, edited, two_crews, upset_of }
import ./upset { Position }

// With its door open, the west airway carries exactly 10 m³/s.
fn with_west_need(need: Need) -> Network {
  edited(two_crews(), [:fit_door("west", 1), :area("west-crew", Area { airway: "west", need })])
}

test "an area requires its percent of its need, rounded up to a millionth" {
  ajar = upset_of(50, [("west", :open)])
  expect failure(with_west_need(20), ajar, 1_000) is none
  expect failure(with_west_need(20.000001), ajar, 1_000)
    == :starved([Shortfall { area: "west-crew", required: 10.000001, fresh: 10 }])
  expect percent_of(0.000001, 1) == 0.000001 and percent_of(100_000, 100) == 100_000
}

test "an upset fails if its flows don't settle, though the plan's do" {
  still = edited(two_crews(), [:set_fan("raise", false)])
  _ = airflow_of(still, max_rounds: 2)
  expect failure(still, upset_of(1, [("raise", :on)]), 2) == :unsettled
}

test "air that only goes round and round in an upset doesn't count" {
  plan = edited(two_crews(), [
    :fit_fan("east", curve_of([(0, 2900), (100, 2900)])),
    :set_fan("east", false),
    :drop_area("west-crew"),
    :area("east-crew", Area { airway: "east", need: 45 }),
  ])

  // The booster drives 50 m³/s past the crew, of which 10 have come round again.
  expect failure(plan, upset_of(100, [("east", :on)]), 1_000)
    == :starved([Shortfall { area: "east-crew", required: 45, fresh: 40 }])
}

type Place = east | raise | west

fn as_edit(place: Place, position: Position) -> Edit {
  match position {
    :open | :shut => :set_door(place.name, position == :shut)
    :on | :off => :set_fan(place.name, position == :on)
  }
}

// Every place has a door and a fan. The boosters' curves are short, so they often run off them.
fn fitted() -> Network {
  var network = two_crews()
  for place in Place.all {
    network.apply(:fit_door(place.name, 3))
    if place == :raise { continue }
    network.apply(:fit_fan(place.name, curve_of([(0, 300), (14, 200)])))
    network.apply(:set_fan(place.name, false))
  }

  network
}

test "an upset's air is what those edits would give" (
  earlier: List<(Place, Position)>,
  first: (Place, Position),
  more: List<(Place, Position)>,
  percent: Percent,
) {
  plan = edited(fitted(), earlier.map(((place, position)) => as_edit(place, position)))
  chosen = Map.of([first] + more, it => ((it.0, it.1 is :on | :off), it)).values()
  found = failure(plan, upset_of(percent, chosen.map(it => (it.0.name, it.1))), 1_000)

  by_hand = edited(plan, chosen.map(((place, position)) => as_edit(place, position)))
  airflow = airflow_of(by_hand) catch reason {
    expect reason is :off_curve(airway) and found == :off_curve(airway)
    return
  }

  crews: List<Name> = ["east-crew", "west-crew"]
  short = crews
    .filter(name => 100 * airflow.fresh[name].units < percent * plan.areas[name].need.units)
    .map(name => (name, airflow.fresh[name]))
  if short.is_empty() {
    expect found is none
  } else {
    expect found is some(:starved(listed)) and listed.map(it => (it.area, it.fresh)) == short
  }
}

fn shortfall(area: Name, required: Flow, fresh: Flow) -> Shortfall {
  Shortfall { area, required, fresh }
}

test "the worst area has the smallest share, however close, and is the first in a tie" {
  expect worst([shortfall("a", 2, 1), shortfall("b", 100, 60), shortfall("c", 50, 20)]).area == "c"
  expect worst([shortfall("a", 4, 3), shortfall("b", 3, 1), shortfall("c", 0.3, 0.1)]).area == "b"
  close = [shortfall("a", 100_000, 99_999.999999), shortfall("b", 99_999.999999, 99_999.999998)]
  expect worst(close).area == "b"
}

test "up to 1,000 shut doors and running fans are tried, and the others don't count" {
  var plan = fitted()
  plan.apply(:set_door("east", false))
  expect risks(plan).map(it => (it.airway, it.position))
    == [("raise", :open), ("raise", :off), ("west", :open)]

  for i in 3..1_000 {
    plan = edited(plan, [:tunnel("t{i}", "foot", "top", 1), :fit_door("t{i}", 1)])
  }

  expect risks(plan).size == 1_000
  plan.apply(:set_fan("west", true))
  expect risks(plan) fails :too_many(_)
}
