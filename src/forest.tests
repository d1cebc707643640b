type Junction = Int where 0 <= it < 7

test "the heaviest branch of a ring is its chord" {
  ends = [Ends { from: 0, to: 1 }, Ends { from: 2, to: 1 }, Ends { from: 2, to: 0 }]
  expect Forest.lightest(3, ends, [1.0, 9.0, 2.0]).chords == [1]
}

test "every loop is closed, and no branch in it is heavier than its chord" (
  branches: List<(Junction, Junction, u8)>,
) {
  ends = branches.map(((from, to, _)) => Ends { from, to })
  weights = branches.map(((_, _, weight)) => F64(weight))
  forest = Forest.lightest(7, ends, weights)

  // Each junction but a root is reached by one branch, and all the other branches are chords.
  expect forest.order.sorted() == [0, 1, 2, 3, 4, 5, 6]
  expect forest.order.count(at => forest.link(at) is not none) + forest.chords.size == ends.size

  var steps = List<Step>()
  for chord in forest.chords {
    forest.trace_loop(chord, ends[chord], edit steps)
    var inflows = List.filled(7, 0.0)
    for step in steps {
      inflows[ends[step.branch].to] += step.sign
      inflows[ends[step.branch].from] -= step.sign
      expect weights[step.branch] <= weights[chord]
    }

    expect inflows.all(inflow => inflow == 0.0)
  }
}
