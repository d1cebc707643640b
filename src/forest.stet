// A spanning forest of a network. Each branch that it leaves out closes one loop, and every flow
// that balances at the junctions is a sum of flows around those loops.

pub data Ends { from: Size, to: Size }

// One branch of a loop. The sign is 1 if the loop runs from its `from` to its `to`, or else -1.
pub data Step { branch: Size, sign: F64 }

// How a junction is reached from the one above it. A root has depth 0, and no use for the rest.
pub data Link { junction: Size, parent: Size, depth: Size, down: Step }

pub type Forest {
  links: List<Link>,                // By junction.
  pub readonly order: List<Size>,   // The junctions, each after its parent.
  pub readonly chords: List<Size>,  // The branches that are left out.
}

// Returns the forest with the least total weight, by Prim's method. So a chord is the heaviest
// branch of its loop, and a heavy branch is in few loops.
pub fn Forest.lightest(junction_count: Size, ends: [Ends], weights: [F64]) -> Forest {
  var exits = List.filled(junction_count, List<Step>())
  for branch, end in ends {
    exits[end.from].push(Step { branch, sign: 1.0 })
    exits[end.to].push(Step { branch, sign: -1.0 })
  }

  var links = List.filled_by(junction_count, root_link), order = List<Size>()
  var is_reached = List.filled(junction_count, false), is_used = List.filled(ends.size, false)
  var frontier = Heap<Link>()
  for root in 0..junction_count {
    frontier.push(root_link(root), (a, b) => is_lighter(a, b, weights))
    while frontier.pop((a, b) => is_lighter(a, b, weights)) is some(link) {
      if is_reached[link.junction] { continue }
      is_reached[link.junction] = true
      if link.depth > 0 { is_used[link.down.branch] = true }
      links[link.junction] = link
      order.push(link.junction)

      for step in exits[link.junction] {
        junction = if step.sign > 0.0 { ends[step.branch].to } else { ends[step.branch].from }
        if is_reached[junction] { continue }
        next = Link { junction, parent: link.junction, depth: link.depth + 1, down: step }
        frontier.push(next, (a, b) => is_lighter(a, b, weights))
      }
    }
  }

  var chords = List<Size>()
  for branch, used in is_used {
    if not used { chords.push(branch) }
  }

  Forest { links, order, chords }
}

fn root_link(junction: Size) -> Link {
  Link { junction, parent: junction, depth: 0, down: Step { branch: 0, sign: 0.0 } }
}

// A tie goes to the shallower link, which keeps the loops short.
fn is_lighter(a: Link, b: Link, weights: [F64]) -> Bool {
  (weights[a.down.branch], a.depth) < (weights[b.down.branch], b.depth)
}

// Returns none for a root.
pub fn Forest.link(self, junction: Size) -> Link? {
  if @links[junction].depth > 0 { @links[junction] } else { none }
}

// Sets `steps` to the loop that runs along a chord and back through the forest, in no set order.
pub fn Forest.trace_loop(self, chord: Size, ends: Ends, edit steps: List<Step>) {
  steps.clear()
  steps.push(Step { branch: chord, sign: 1.0 })
  var head = @links[ends.to], tail = @links[ends.from]
  while head.junction != tail.junction {
    if head.depth >= tail.depth {
      steps.push(Step { branch: head.down.branch, sign: -head.down.sign })
      head = @links[head.parent]
    } else {
      steps.push(tail.down)
      tail = @links[tail.parent]
    }
  }
}
