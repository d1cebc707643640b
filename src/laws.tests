import ./network { Edit }
import ./samples { curve_of, edited, two_crews }

fn flows_with(east: Flow, west: Flow) -> Flows {
  Map.of_pairs([("shaft", 30), ("east", east), ("west", west), ("raise", 30)])
}

fn pressures_with(top: Pressure) -> Pressures {
  Map.of_pairs([("surface", 0.0), ("foot", -450.0), ("top", top)])
}

test "a junction may be out by the tolerance, and no more" {
  expect junctions_balance(two_crews(), flows_with(20, 10))
  expect junctions_balance(two_crews(), flows_with(20.01, 10))
  expect not junctions_balance(two_crews(), flows_with(20.010001, 10))
  expect not junctions_balance(two_crews(), flows_with(20, 9.989999))
  expect not junctions_balance(two_crews(), Flows())
}

test "flows that balance at the junctions haven't settled unless the pressures match too" {
  expect pressures_match(two_crews(), flows_with(20, 10), pressures_with(-850.0))
  expect pressures_match(two_crews(), flows_with(20, 10), pressures_with(-850.009))
  expect not pressures_match(two_crews(), flows_with(20.001, 9.999), pressures_with(-850.0))
  wrong: Pressure =
    each(-850.02, -849.98, Pressure.units(Int.min_value()), Pressure.units(Int.max_value()))
  expect not pressures_match(two_crews(), flows_with(20, 10), pressures_with(wrong))
  expect not pressures_match(two_crews(), flows_with(20, 10), Pressures())
  expect not pressures_match(two_crews(), Flows(), pressures_with(-850.0))
}

// Whether a tunnel of 2 N·s²/m⁸, after these edits, carries this flow with this drop in pressure.
fn carries(edits: [Edit], flow: Flow, drop: Pressure) -> Bool {
  network = edited(edited(Network.empty(), [:tunnel("t", "a", "b", 2)]), edits)
  pressures_match(network, Map.of_pairs([("t", flow)]), Map.of_pairs([("a", drop), ("b", 0)]))
}

test "an airway may be out by the tolerance and the rounding of its flow, and no more" {
  // A millionth of a m³/s, beside 10, is worth 0.00004 Pa.
  expect carries([], 10, 200.01004) and not carries([], 10, 200.010041)
  expect carries([], 10, 199.989961) and not carries([], 10, 199.98996)
  expect carries([], -10, -200) and not carries([], -10, 200)
}

test "a door counts only while it's shut, and a fan only while it runs" {
  door: Edit = :fit_door("t", 3)
  expect carries([door], 10, 500) and not carries([door], 10, 200)
  expect carries([door, :set_door("t", false)], 10, 200)

  fan: Edit = :fit_fan("t", curve_of([(5, 900), (20, 600), (30, 0)]))
  expect carries([fan], 10, -600) and not carries([fan], 10, 200)
  expect carries([fan], 20, 200) and carries([fan], 25, 950)
  expect carries([fan], 0, -900) and carries([fan], 40, 3200)
  expect carries([fan, :set_fan("t", false)], 10, 200)
}

test "a flow whose loss is too large to hold matches no pressure" {
  units = each(Int.min_value(), Int.max_value())
  expect not carries([:fit_door("t", 1_000_000)], Flow.units(units), Pressure.units(units))
}
