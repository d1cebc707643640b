import ./exact_air { Leg, legs_of, share_reaching_surface }
import ./samples { edited }

// Takes each airway's ends and flow. An airway is named by its ends, as in "a-b".
fn currents_of(rows: [(Name, Name, Flow)]) -> Currents {
  network = edited(Network.empty(), rows.map(((a, b, _)) => :tunnel("{a}-{b}", a, b, 1)))
  var flows = Flows()
  for (a, b, flow) in rows { flows["{a}-{b}"] = flow }
  Currents.new(network, flows)
}

test "air that passes once is all fresh, but only the way that its airway was declared" {
  currents = currents_of([
    ("surface", "a", 30),
    ("a", "b", 20),
    ("b", "a", -10),
    ("b", "surface", 30),
    ("b", "c", 0),
  ])
  expect currents.fresh_flow("surface-a") == 30 and currents.fresh_flow("a-b") == 20
  expect currents.fresh_flow("b-a") == 0 and currents.fresh_flow("b-c") == 0
}

test "air that comes round again counts once" {
  currents =
    currents_of([("surface", "a", 10), ("a", "b", 40), ("b", "a", 30), ("b", "surface", 10)])
  expect currents.fresh_flow("a-b") == 10
  expect currents.fresh_flow("b-a") == 7.5  // A quarter of it leaves before it can come back.
  expect currents.fresh_flow("surface-a") == 10 and currents.fresh_flow("b-surface") == 10
}

test "a branch inside a circuit gets its share of the fresh air" {
  // From b, half leaves, a quarter comes back by a-b, and a quarter by c. So 2/3 escape a-b.
  currents = currents_of([
    ("surface", "a", 30),
    ("a", "b", 30),
    ("a", "c", 30),
    ("c", "b", 30),
    ("b", "a", 30),
    ("b", "surface", 30),
  ])
  expect currents.fresh_flow("a-b") == 20
}

test "a ring that's sealed off from the surface has no fresh air, however fast it flows" {
  currents = currents_of([("a", "b", 50), ("b", "a", 50), ("surface", "a", 0)])
  expect currents.fresh_flow("a-b") == 0
}

test "air that circles almost forever is counted in full" {
  currents = currents_of([
    ("surface", "a", 1),
    ("a", "c", 1),
    ("c", "b", 1),
    ("a", "b", 999),
    ("b", "a", 999),
    ("b", "surface", 1),
  ])
  expect currents.fresh_flow("a-c") == 0.50025  // 1000/1999
}

test "a share is rounded down, so a crew isn't given a millionth that it doesn't get" {
  currents =
    currents_of([("surface", "a", 10), ("a", "b", 30), ("b", "a", 20), ("b", "surface", 10)])
  expect currents.fresh_flow("b-a") == 6.666666
  expect currents.fresh_flow("a-b") == 10
}

test "a trickle that seems to end takes nothing from the air that goes on" {
  currents = currents_of([("surface", "a", 30), ("a", "end", 0.000001), ("a", "surface", 30)])
  expect currents.fresh_flow("surface-a") == 30 and currents.fresh_flow("a-end") == 0
}

test "with 90% of the air recirculating, none is lost" {
  currents = currents_of([
    ("surface", "a", 1),
    ("a", "c", 1),
    ("c", "b", 1),
    ("a", "b", 9),
    ("b", "a", 9),
    ("b", "surface", 1),
  ])
  expect currents.fresh_flow("a-c") == 0.526315  // 10/19
}

test "air that circles a little at each of many boosters still counts" {
  // A fiftieth of the face's air leaks back to it. Each booster takes half of its air round again.
  var rows: List<(Name, Name, Flow)> = [("surface", "face", 49), ("face", "j0", 50)]
  for i in 0..400 {
    rows.push(("j{i}", "j{i + 1}", 100))
    rows.push(("j{i + 1}", "j{i}", 50))
  }

  rows.append([("j400", "face", 1), ("j400", "surface", 49)])
  expect currents_of(rows).fresh_flow("face-j0") == 49
}

test "a ring gets no fresh air by a trickle that its rounded flows keep sending back" {
  var rows: List<(Name, Name, Flow)> = [("j0", "face", 5), ("face", "j0", 5)]
  for i in 0..2_000 {
    rows.push(("j{i}", "j{i + 1}", 0.000001))
    rows.push(("j{i + 1}", "j{i}", 0.000002))
  }

  rows.push(("j2000", "surface", 0.000001))
  expect currents_of(rows).fresh_flow("j0-face") == 0
}

// ## Drawn networks

type Place = surface | a | b | c | d | e
type Digits = Int where 1 <= it <= 999
type Magnitude = Int where 0 <= it <= 8

// Air that goes round through some junctions. Any sum of these balances exactly. Those that miss
// the surface recirculate.
data Circuit { through: List<Place>, digits: Digits, magnitude: Magnitude, is_apart: Bool }

// Circuits share an airway where they can, unless one is apart, so some airways run backward.
fn mine_of(circuits: [Circuit]) -> (Network, Flows) {
  var network = Network.empty(), flows = Flows()
  for number, it in circuits {
    amount = Flow.units(it.digits * 10.pow(it.magnitude))
    for i, place in it.through {
      (from, to) = (place.name, it.through[(i + 1) % it.through.size].name)
      if from == to { continue }
      suffix = if it.is_apart { "-{number}" } else { "" }
      if flows.has("{to}-{from}{suffix}") {
        flows["{to}-{from}{suffix}"] -= amount
      } else {
        network.apply(:tunnel("{from}-{to}{suffix}", from, to, 1))
        flows.get_or_insert("{from}-{to}{suffix}", 0) += amount
      }
    }
  }

  (network, flows)
}

type Circuits = List<Circuit> where it.size <= 6

test "fresh air is just what comes from the surface, however long it circles" (circuits: Circuits) {
  set_time_limit(120s)
  (network, flows) = mine_of(circuits)
  currents = Currents.new(network, flows)
  legs = legs_of(network, flows)

  // The code follows the air on to the surface. This traces it back to where it came in.
  upstream = legs.map(leg => Leg { ..leg, from: leg.to, to: leg.from })
  for name, flow in flows {
    fresh = currents.fresh_flow(name)
    if flow <= 0 {
      expect fresh == 0
      continue
    }

    share = share_reaching_surface(upstream, name)
    expect share.of(flow) <= fresh <= share.of(flow, trillionths: 2)
    expect fresh <= legs.filter(leg => leg.from == "surface").sum(leg => leg.flow)
  }
}
