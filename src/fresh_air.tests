import ./samples { edited }

// Takes each airway's ends and flow. An airway is named by its ends, as in "a-b".
fn currents_of(rows: [(Name, Name, Flow)]) -> Currents {
  network = edited(Network.empty(), rows.map(((a, b, _)) => :tunnel("{a}-{b}", a, b, 1)))
  var flows = Flows()
  for (a, b, flow) in rows { flows["{a}-{b}"] = flow }
  Currents.new(network, flows)
}

test "air that passes once is all fresh, but only the way that its airway was declared" {
  currents = currents_of([
    ("surface", "a", 30),
    ("a", "b", 20),
    ("b", "a", -10),
    ("b", "surface", 30),
    ("b", "c", 0),
  ])
  expect currents.fresh_flow("surface-a") == 30 and currents.fresh_flow("a-b") == 20
  expect currents.fresh_flow("b-a") == 0 and currents.fresh_flow("b-c") == 0
}

test "air that comes round again counts once" {
  currents =
    currents_of([("surface", "a", 10), ("a", "b", 40), ("b", "a", 30), ("b", "surface", 10)])
  expect currents.fresh_flow("a-b") == 10
  expect currents.fresh_flow("b-a") == 7.5  // A quarter of it leaves before it can come back.
  expect currents.fresh_flow("surface-a") == 10 and currents.fresh_flow("b-surface") == 10
}

test "a branch inside a circuit gets its share of the fresh air" {
  // From b, half leaves, a quarter comes back by a-b, and a quarter by c. So 2/3 escape a-b.
  currents = currents_of([
    ("surface", "a", 30),
    ("a", "b", 30),
    ("a", "c", 30),
    ("c", "b", 30),
    ("b", "a", 30),
    ("b", "surface", 30),
  ])
  expect currents.fresh_flow("a-b") == 20
}

test "a ring that's sealed off from the surface has no fresh air, however fast it flows" {
  currents = currents_of([("a", "b", 50), ("b", "a", 50), ("surface", "a", 0)])
  expect currents.fresh_flow("a-b") == 0
}

test "air that circles almost forever is undercounted, and never overcounted" {
  currents = currents_of([
    ("surface", "a", 1),
    ("a", "c", 1),
    ("c", "b", 1),
    ("a", "b", 999),
    ("b", "a", 999),
    ("b", "surface", 1),
  ])
  expect 0 < currents.fresh_flow("a-c") < 0.5  // With endless passes, it would be just over 0.5.
}
