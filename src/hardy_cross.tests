import ./samples { curve_of }
import ./units { FanPressure }

fn tunnel(from: Size, to: Size, resistance: F64) -> Branch {
  Branch { ends: Ends { from, to }, resistance, fan: none }
}

// Its pressure runs in a line from `highest` in still air to `lowest` at 100 m³/s.
fn with_fan(branch: Branch, highest: FanPressure, lowest: FanPressure) -> Branch {
  Branch { ..branch, fan: curve_of([(0, highest), (100, lowest)]) }
}

fn settles_at(junction_count: Size, branches: [Branch], expected: [F64]) -> Bool {
  flows = (balance(junction_count, branches, 200) else return false).flows
  flows.size == expected.size and every i in 0..flows.size { (flows[i] - expected[i]).abs() < 1e-7 }
}

test "a fan runs where its curve meets the mine's" {
  // 1.2 · 50² = 4000 - 20 · 50
  expect settles_at(2, [tunnel(0, 1, 1.0), with_fan(tunnel(1, 0, 0.2), 4000, 2000)], [50.0, 50.0])
}

test "parallel tunnels share the air by the square roots of their resistances" {
  fan = with_fan(tunnel(1, 0, 1.0), 1300, 1300)
  expect settles_at(2, [tunnel(0, 1, 1.0), tunnel(1, 0, 4.0), fan], [20.0, -10.0, 30.0])
}

test "no air crosses a balanced bridge, or enters a dead end or a ring with no fan" {
  bridge = [
    tunnel(0, 1, 1.0),
    tunnel(1, 3, 3.0),
    tunnel(0, 2, 4.0),
    tunnel(2, 3, 12.0),
    tunnel(1, 2, 0.5),
  ]
  rest = [
    with_fan(tunnel(3, 0, 1.0), 2500, 2500),
    tunnel(3, 4, 1.0),
    tunnel(5, 6, 1.0),
    tunnel(6, 5, 1.0),
  ]
  expect settles_at(7, bridge[..] + rest[..], [20.0, 20.0, 10.0, 10.0, 0.0, 30.0, 0.0, 0.0, 0.0])
}

test "a stronger fan drives air backward through a weaker one" {
  branches = [with_fan(tunnel(0, 1, 1.0), 900, 900), with_fan(tunnel(0, 1, 1.0), 100, 100)]
  expect settles_at(2, branches, [20.0, -20.0])
}

expect settles_at(0, [], [])

test "a mesh settles, but not in too few rounds" {
  side = 20
  var branches: List<Branch> = [with_fan(tunnel(side * side - 1, 0, 0.01), 3000, 2000)]
  for at in 0..side * side {
    if at % side > 0 { branches.push(tunnel(at - 1, at, 0.1)) }
    if at >= side { branches.push(tunnel(at - side, at, 0.1)) }
  }

  expect balance(side * side, branches, 300) is not none
  expect balance(side * side, branches, 10) is none
}
