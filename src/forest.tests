type Junction = Int where 0 <= it < 7

test "the heaviest branch of a ring is its chord" {
  ends = [Ends { from: 0, to: 1 }, Ends { from: 2, to: 1 }, Ends { from: 2, to: 0 }]
  expect Forest.lightest(3, ends, [1.0, 9.0, 2.0]).loops.map(it => it.chord) == [1]
}

test "every loop is closed, has no branch heavier than its chord, and adds up" (
  branches: List<(Junction, Junction, u8)>,
) {
  ends = branches.map(((from, to, _)) => Ends { from, to })
  weights = branches.map(((_, _, weight)) => F64(weight))
  forest = Forest.lightest(7, ends, weights)
  expect forest.links.size + forest.loops.size == ends.size
  expect not forest.is_lopsided(weights)

  totals = forest.loop_totals(weights)
  pressures = forest.pressures(weights)
  for index, it in forest.loops {
    only_this = List.filled_by(totals.size, other => if other == index { 1.0 } else { 0.0 })
    var inflows = List.filled(7, 0.0), total = 0.0, drop = 0.0
    for branch, flow in forest.branch_flows(only_this) {
      inflows[ends[branch].to] += flow
      inflows[ends[branch].from] -= flow
      total += flow.abs() * weights[branch]
      drop += flow * weights[branch]
      expect flow == 0.0 or weights[branch] <= weights[it.chord]
    }

    expect inflows.all(inflow => inflow == 0.0)
    expect totals[index] == total
    expect weights[it.chord] + pressures[it.ends.to].above(pressures[it.ends.from]) == drop
  }
}
