import ./samples { two_crews }

fn flows_with(east: Flow, west: Flow) -> Flows {
  Map.of_pairs([("shaft", 30), ("east", east), ("west", west), ("raise", 30)])
}

fn pressures_with(top: F64) -> Pressures {
  Map.of_pairs([("surface", 0.0), ("foot", -450.0), ("top", top)])
}

test "a junction may be out by the tolerance, and no more" {
  expect junctions_balance(two_crews(), flows_with(20, 10))
  expect junctions_balance(two_crews(), flows_with(20.01, 10))
  expect not junctions_balance(two_crews(), flows_with(20.010001, 10))
  expect not junctions_balance(two_crews(), flows_with(20, 9.989999))
  expect not junctions_balance(two_crews(), Flows())
}

test "flows that balance at the junctions haven't settled unless the pressures match too" {
  expect pressures_match(two_crews(), flows_with(20, 10), pressures_with(-850.0))
  expect pressures_match(two_crews(), flows_with(20, 10), pressures_with(-850.009))
  expect not pressures_match(two_crews(), flows_with(20.001, 9.999), pressures_with(-850.0))
  wrong = each(-850.02, -849.98, F64.infinity() - F64.infinity())
  expect not pressures_match(two_crews(), flows_with(20, 10), pressures_with(wrong))
  expect not pressures_match(two_crews(), flows_with(20, 10), Pressures())
  expect not pressures_match(two_crews(), Flows(), pressures_with(-850.0))
}
