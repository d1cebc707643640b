// A spanning forest of a network. Each branch that it leaves out closes one loop, and every flow
// that balances at the junctions is a sum of flows around those loops.

pub data Ends { from: Size, to: Size }

// A move along a branch. The sign is 1 if it goes from the branch's `from` to its `to`, or else -1.
data Step { branch: Size, sign: F64 }

// How a junction is reached from the one above it. A root has depth 0, and no use for the rest.
data Link { junction: Size, parent: Size, depth: Size, down: Step }

// A loop runs along its chord, up the forest to `top`, and down again to where the chord begins.
pub data Loop { chord: Size, ends: Ends, top: Size }

pub type Forest {
  junction_count: Size,
  links: List<Link>,  // For each junction but the roots, and each after its parent's.
  pub readonly loops: List<Loop>,
}

// Returns the forest with the least total weight, by Prim's method. So a chord is the heaviest
// branch of its loop, and a heavy branch is in few loops.
pub fn Forest.lightest(junction_count: Size, ends: [Ends], weights: [F64]) -> Forest {
  var exits = List.filled(junction_count, List<Step>())
  for branch, end in ends {
    exits[end.from].push(Step { branch, sign: 1.0 })
    exits[end.to].push(Step { branch, sign: -1.0 })
  }

  var links = List.filled_by(junction_count, root_link), order = List<Link>()
  var is_reached = List.filled(junction_count, false), is_used = List.filled(ends.size, false)
  var frontier = Heap<Link>()
  for root in 0..junction_count {
    frontier.push(root_link(root), (a, b) => is_lighter(a, b, weights))
    while frontier.pop((a, b) => is_lighter(a, b, weights)) is some(link) {
      if is_reached[link.junction] { continue }
      is_reached[link.junction] = true
      if link.depth > 0 {
        is_used[link.down.branch] = true
        links[link.junction] = link
        order.push(link)
      }

      for step in exits[link.junction] {
        junction = if step.sign > 0.0 { ends[step.branch].to } else { ends[step.branch].from }
        if is_reached[junction] { continue }
        next = Link { junction, parent: link.junction, depth: link.depth + 1, down: step }
        frontier.push(next, (a, b) => is_lighter(a, b, weights))
      }
    }
  }

  var loops = List<Loop>()
  for chord, end in ends {
    if not is_used[chord] {
      loops.push(Loop { chord, ends: end, top: meeting_point(links, end) })
    }
  }

  Forest { junction_count, links: order, loops }
}

fn root_link(junction: Size) -> Link {
  Link { junction, parent: junction, depth: 0, down: Step { branch: 0, sign: 0.0 } }
}

// A tie goes to the shallower link, which keeps the loops short.
fn is_lighter(a: Link, b: Link, weights: [F64]) -> Bool {
  (weights[a.down.branch], a.depth) < (weights[b.down.branch], b.depth)
}

// Returns the lowest junction that both ends are under, given each junction's link.
fn meeting_point(links: [Link], ends: Ends) -> Size {
  var a = ends.from, b = ends.to
  while a != b {
    if links[a].depth >= links[b].depth { a = links[a].parent } else { b = links[b].parent }
  }

  a
}

// A pressure with twice a float's digits. Two junctions may be thousands of pascals from their root
// and a trillionth from each other, and that difference still decides how the air divides.
pub type Level { pub readonly pascals: F64 = 0.0, rest: F64 = 0.0 }

// What the addition rounds away is kept in `rest` (Knuth's two-sum).
fn Level.plus(self, rise: F64) -> Level {
  pascals = @pascals + rise
  added = pascals - @pascals
  Level { pascals, rest: @rest + ((@pascals - (pascals - added)) + (rise - added)) }
}

pub fn Level.above(self, other: Level) -> F64 { (@pascals - other.pascals) + (@rest - other.rest) }

// Returns each junction's pressure relative to its root, given the pressure that each branch loses.
pub fn Forest.pressures(self, drops: [F64]) -> List<Level> {
  var pressures = List.filled(@junction_count, Level {})
  for link in @links {
    pressures[link.junction] =
      pressures[link.parent].plus(-link.down.sign * drops[link.down.branch])
  }

  pressures
}

// Returns, for each loop, the sum of the amounts of its branches. None may be negative.
pub fn Forest.loop_totals(self, amounts: [F64]) -> List<F64> {
  var from_root = List.filled(@junction_count, 0.0)
  for link in @links {
    from_root[link.junction] = from_root[link.parent] + amounts[link.down.branch]
  }

  @loops.map(it => {
    above = from_root[it.top]
    amounts[it.chord] + (from_root[it.ends.from] - above) + (from_root[it.ends.to] - above)
  })
}

// Whether the weights have changed so much that a chord is far from the heaviest of its loop.
pub fn Forest.is_lopsided(self, weights: [F64]) -> Bool {
  totals = @loop_totals(weights)
  any i, it in @loops { totals[i] > F64(weights.size) * weights[it.chord] }
}

// Returns the flow in each branch that comes of sending these flows around the loops.
pub fn Forest.branch_flows(self, loop_flows: [F64]) -> List<F64> {
  var flows = List.filled(@links.size + @loops.size, 0.0)
  var surplus = List.filled(@junction_count, 0.0)
  for index, it in @loops {
    flows[it.chord] = loop_flows[index]
    surplus[it.ends.from] -= loop_flows[index]
    surplus[it.ends.to] += loop_flows[index]
  }

  for _, link in reverse @links {
    flows[link.down.branch] = -link.down.sign * surplus[link.junction]
    surplus[link.parent] += surplus[link.junction]
  }

  flows
}
